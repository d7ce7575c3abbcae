# Notes

## Open questions about the spec

- **Is an approval for one drill, or for many?** The service chooses the drills, so an approval
  here stands for one fault on one component until a time that its owner sets.
- **Who owns a component?** Here it's the agency that listed it. Operators create every account,
  so an operator could make one in that agency and approve with it. Operators are trusted not to.
- **When does a task suffer, and when is a report missing or a result outdated?** The spec gives no
  numbers, so they're chosen here, and listed in README.md.

## Rules that must always hold

1. No drill runs on our component unless our agency has approved it.
2. No drill runs during the protected dates of any task that it affects.
3. No public task is under two drills at once.
4. Every drill stops by itself within five minutes, even if this service is down.
5. A drill ends when citizens' tasks begin to suffer, or when health reports are bad or missing.
6. No drill takes a server that its component can't spare.
7. The map calls a result proven only if a whole drill showed it, and nothing has changed since.
