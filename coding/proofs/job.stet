// Lemmas that tie a job's sums to Lagrange's formula.

part of job

proof fn sources_differ(job: Job) {
  claim lagrange.are_distinct(job.source_points())

  members = job.sources.members
  prove every j in 0..members.size {
    every i in 0..j { not congruent(point_at(members[i]), point_at(members[j])) }
  } by {
    field.points_differ(members[i], members[j])
  }
}

// If the sources are values of a polynomial, the target's sum is too.
proof fn sum_is_value(job: Job, polynomial: [Int], elements: [Int], target: Int) {
  spec xs = job.source_points()

  require job.has_right_shares(target), elements.size == xs.size, max(1, polynomial.size) <= xs.size
  require every i in 0..xs.size { congruent(elements[i], lagrange.value(polynomial, xs[i])) }

  claim congruent(job.sum(target, elements, xs.size), lagrange.value(polynomial, point_at(target)))

  lowered = lagrange.plus_multiple(polynomial, [1], -word_bias)
  ys = elements.map(element => element - word_bias)
  prove every i in 0..xs.size { congruent(ys[i], lagrange.value(lowered, xs[i])) }

  sources_differ(job)
  lagrange.recovers(lowered, xs, ys, point_at(target))
  lagrange.sum_value(polynomial, [1], -word_bias, point_at(target))
  sum_is_interpolated(job, elements, ys, target, xs.size)
}

proof fn sum_is_interpolated(job: Job, elements: [Int], ys: [Int], target: Int, end: Int) {
  spec xs = job.source_points()

  require job.has_right_shares(target), end <= xs.size, elements.size == xs.size, ys.size == xs.size
  require every i in 0..xs.size { ys[i] == elements[i] - word_bias }

  claim congruent(
    job.sum(target, elements, end) - word_bias,
    lagrange.interpolated(xs, ys, end, point_at(target)),
  )

  if end >= 1 {
    sum_is_interpolated(job, elements, ys, target, end - 1)
    share = job.share(job.sources.members[end - 1], target)
    field.congruent_products(
      ys[end - 1],
      ys[end - 1],
      share,
      lagrange.basis(xs, end - 1, point_at(target)),
    )
  }
}
