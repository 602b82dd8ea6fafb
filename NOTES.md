# Notes

## Open questions about the spec
The spec gives no protocol and no router, so these were decided here.

- **What if a log message could be read as part of the echo?** If "vlan 1" is followed directly by
  "000123: %SYS…", nobody can tell whether the line's last "0" arrived. Rules 1 and 3 then pull
  apart, and rule 1 wins: the line is shown again or retyped, but no drop is counted.
- **What if a line fits both a log format and an error format?** It's both. It's picked out of the
  echo, and it stops the paste.
- **Should a paste stop when the engineer's connection drops?** It goes on, since a paste may cut
  her own route, and half a configuration is worse than a whole one.
- **Should the account outlast a restart of the relay?** It doesn't. Pastes hold passwords, so
  nothing is written to disk.

## Rules that must always hold
1. Enter is never sent for a pasted line until its echo matches exactly.
2. Nothing further is sent after a recognized error without the engineer's say.
3. A log message is never mistaken for a dropped character when it fits a declared log format.
4. The router gets my lines in order, and none is skipped or entered twice unless I ask for that.
5. The account tells me what happened to each line, and where the paste stopped.
6. Only the engineer who is attached can type at a console, and the relay's own messages never
   reach the router.
