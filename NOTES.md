# Notes

## Open questions
SPEC.md is a short brief, so these were decided here. The owner may want to decide otherwise.

- **Can a confirmed reading be taken back?** Not today. History only grows, and a reading can't be dated before the latest one.
- **What if a removed meter can't be read?** A replacement needs the old meter's final figures, since a guess would create or lose consumption.
- **Whose seasons?** There's one fixed profile, for a northern winter, scaled to each household's own use.
- **Who may call?** There's no sign-in, so the server listens only on the loopback address.

## Rules that must always hold
1. My revised months add up to exactly what my meter counted between two actual readings, for day and for night.
2. None of my months is negative.
3. A correction that the desk suggests is never stored unless the clerk confirms it.
4. Replacing my meter neither adds to my consumption nor loses any of it.
5. The desk never corrects my figures in a way that I haven't agreed to, or that goes against one of my answers.
6. A confirmed reading is never lost, changed or counted twice.
