# Public Portal Failure Drills

An HTTP service that tells a portal's own servers when to rehearse a failure. SPEC.md describes it.
