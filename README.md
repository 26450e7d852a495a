# Community Meaning Lookup

An HTTP service where network operators publish what their BGP communities mean, and anyone decodes
a route's communities. SPEC.md describes it.
