# Splitting News Event Shards

A TCP log server that splits busy ranges of keys and merges quiet ones. SPEC.md describes it.
