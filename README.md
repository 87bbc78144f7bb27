# erasure
An erasure coder that protects tens of thousands of shards as one group. SPEC.md describes it, and NOTES.md has the rules that it must keep.
