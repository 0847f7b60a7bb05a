# drape

A Stet package that lays flat paths and polygons onto a triangulated height surface. SPEC.md describes it.
