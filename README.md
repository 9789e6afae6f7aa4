# studio

A toy television studio: a simulated picture mixer, as a Stet package. SPEC.md describes it.
