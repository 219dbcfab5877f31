# Notes

## Open questions about the spec
- **What is a qualifier?** The spec doesn't say. Here a mapper gives one with every name, such as a
  district, and it's spoken only when the name is shared.
- **Can a landmark be moved or deleted?** Not here, since a description that's already on a driver's
  notepad would then lead somewhere else. A mistaken entry is marked destroyed, and entered again
  under another qualifier.
- **May a destroyed landmark be named in a reverse request?** Here it may, since the description can
  be older than the report. The answer says that it's destroyed.
- **Who may use the server?** Here every request needs a token, and only mappers change the map.

## Rules that must always hold
1. If I read back a description that the server gave me, the area has my original point in it, even
   if the map has changed since.
2. I'm never guided by a landmark that's marked destroyed.
3. I always get a name in full. It's never cut short to fit a reply.
4. If two places share a name, I'm told which one is meant.
5. The distance, the direction and the side of the river are true on the ground.
6. A change that the server confirmed isn't lost in a crash, or undone by a late copy of an older
   datagram that would bring a destroyed landmark back.
7. Only a mapper can change the map.
