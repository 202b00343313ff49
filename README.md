# Lot yield reconciliation

An HTTP service that works out where every die of a lot went. SPEC.md describes it.
