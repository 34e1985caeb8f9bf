# circles

Reassigns offices, lockers or shifts by top trading cycles. SPEC.md describes it, and NOTES.md lists its rules.
