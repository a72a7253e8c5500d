# Footprint Light Clock

A full-screen clock for the rangers of a fossil site. SPEC.md describes it.
