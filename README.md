# Doubtful Meter Reading Desk
A TCP server that tests a household's meter reading against its history. SPEC.md describes it.
