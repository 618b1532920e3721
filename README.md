# Familiar Faces Visiting Board

An HTTP service that offers visits to a congregation's volunteers. SPEC.md describes it.
