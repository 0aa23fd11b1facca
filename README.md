# Shellfish water classification

An HTTP service that turns laboratory tube counts into bacteria estimates and classifies shellfish
waters. SPEC.md has the brief.
