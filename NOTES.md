# Notes

## Open questions
- **Is a line with the role 0 harmless if it repeats another line's token?** Here it's a bad line, as any repeated token is, so nobody is served. So is a role that's negative or over 2^30. The server has never started with either. To shut someone out, change their line and don't add a second one.
- **Is the log enough of a record of amendments?** Its line is written just after the amendment is saved, and isn't in the store. So a crash at that moment can leave one without its line, and so can a write that got `ERR down` but reached the disk. Keeping the record in the store would close both gaps.

## Rules that must always hold
1. Once a passage is sealed, neither it nor its linked interpretation is sent to someone who isn't cleared for it.
2. Silencing never changes a track's length or timing, and I get every sample that I'm allowed to hear just as it was recorded.
3. When I come back, I'm told to replace exactly the pieces whose bytes changed.
4. Only a clerk can add a recording or change its sealing order, and a change to one passage leaves the others as they were.
5. A seal or a piece that the server confirmed is still there after a crash.
6. Nobody hears a recording before a clerk publishes it, and after that its audio never changes.
7. A seal lasts until a clerk lifts that very seal, whatever else is done to the recording.
8. However many connections interpreters open and keep, a clerk can still sign in and seal.
9. Two seconds after the tokens file stops listing a token with the role 1 or 2, no new request is served for it, whatever else is wrong with the file.
10. Trouble with the tokens file never changes a seal or a clearance.
11. What the log says about the tokens file never shows a token.
12. Any stretch of any recording can be sealed, while its order has room.
13. Each amendment that a clerk is told was accepted has one line in the log, and no name can forge another.

## Other rules
- A person is cleared for one passage at a time, and a clerk needs clearing like anyone else.
- A clearance belongs to the name, and stays when that name leaves the tokens file.
- Anyone who has signed in may fetch any published recording.
- A seal names both of its stretches, and covers only those. Words that can be heard on another microphone take another seal. For words that were never interpreted, link a single sample of another track, if there is one.
- No recording can be removed, even a draft. One that was published by mistake can be sealed from end to end.
- If uploads fill the disk, SEAL and REVOKE get `ERR down` while GET goes on.
- Pieces that were sent before a seal still arrive, and REPAIR lists them.
- A seal applies to every piece that's built after it's confirmed, even for a request that was already queued. The server can't make anyone delete a copy.
- An interpretation can't begin before its passage does. It may overlap it, or come any time later.
- Where seals overlap, a person has to be cleared for all of them to hear the overlap.
- A seal can't be moved. Seal the new stretches under another name, and then lift the old one. Lifting a seal forgets who was cleared for it.
- An amendment that changes nothing keeps the version, and is logged like any other.
- Only someone who is listed in the tokens file with the role 1 or 2 can be cleared. Anyone who is cleared can be revoked.
- A request that was already being carried out when its token was withdrawn, or the tokens file broke, still completes.
- A malformed line gets its usual error even while the tokens file can't be used.
- SIGHUP has the tokens file read at once.
- A name that's listed with both the roles 1 and 2 is an interpreter.
- Names are compared byte for byte, so case and accents matter.
- A draft is `missing` to an interpreter, and to anyone's GET or REPAIR.
- A track is uploaded in order, and a draft's pieces can be replaced.
- REPAIR answers under the order as it was when it began, and gives that version. A seal that's confirmed meanwhile shows in the next one.
- REPAIR also lists a piece that was damaged or cut short on the caller's side.
- Room for a connection is decided when it signs in, by the role that its token has then. Clerks share the room too, so one with many connections may be refused another.
- A connection is closed after five idle minutes, or a minute's silence partway through a request.
