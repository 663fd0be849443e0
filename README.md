# sparkmap

Builds a draft ignition table for one engine cylinder. SPEC.md describes it.
