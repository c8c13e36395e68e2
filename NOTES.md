# Notes

## Open questions
1. **Is the rule for the archive too cautious?** It allows for the store's worst case, and keeps the 704 connections that `ulimit -n 1024` gave. So that limit holds two full hearings, and an archive of 20 needs 6,952 before it will start.

## Rules that must always hold
1. Once a passage is sealed, neither it nor its linked interpretation is sent to someone who isn't cleared for it, even as a waveform.
2. Silencing never changes a track's length or timing, and I get every sample that I'm allowed to hear just as it was recorded.
3. When I come back, I'm told to replace exactly the pieces whose bytes changed.
4. Only a clerk can add a recording or change its sealing order, and a change to one passage leaves the others as they were.
5. A seal or a piece that the server confirmed is still there after a crash.
6. Nobody hears a recording before a clerk publishes it, and after that its audio never changes.
7. A turn stays sealed, in both of its stretches, until its seal is lifted or a RECUT that names the current version leaves it out, whatever else is done to the recording.
8. However large an archive the server has accepted, and however many connections interpreters open and keep, a clerk can sign in and seal.
9. Two seconds after the tokens file stops listing a token with the role 1 or 2, no new request is served for it, whatever else is wrong with the file.
10. Trouble with the tokens file never changes a seal or a clearance.
11. What the log says about the tokens file never shows a token.
12. Any stretch of any recording can be sealed, while its order has room.
13. Each amendment that a clerk is told was accepted has one line in the log, followed for an EXTEND or a RECUT by every turn that was sent, and no name can forge a line.
14. An EXTEND or a RECUT happens whole or not at all, even in a crash. What's withheld from me both before and after it is never sent to me in between.
15. Neither of them changes who is cleared, or any other seal.
16. A waveform's columns follow each other with no gap or overlap, wherever the pieces are cut.
17. Asking for a waveform changes nothing that's stored.
18. An UNSEAL or a CLEAR that names any version but the current one changes nothing.
19. An archive that was accepted under a file limit restarts under it.
20. However long a waveform or a repair takes, an upload doesn't make it fail.

## Other rules
- A person is cleared for one seal at a time, with all of its turns, even those that are added later. A clerk needs clearing like anyone else.
- A clearance belongs to the name, and stays when that name leaves the tokens file.
- Anyone who has signed in may fetch any published recording.
- A turn names both of its stretches, and covers only those. Words that can be heard on another microphone take another turn, with the same interpretation. For words that were never interpreted, link a single sample of another track, if there is one.
- No recording can be removed, even a draft. One that was published by mistake can be sealed from end to end.
- If uploads fill the disk, SEAL, EXTEND, RECUT and REVOKE get `ERR down` while GET goes on.
- Pieces that were sent before a seal still arrive, and REPAIR lists them.
- A seal applies to every piece that's built after it's confirmed, even for a request that was already queued. The server can't make anyone delete a copy.
- An interpretation can't begin before its passage does. It may overlap it, or come any time later.
- Where seals overlap, a person has to be cleared for all of them to hear the overlap.
- Only RECUT moves or drops a turn, and it can't drop them all. Lifting a seal forgets who was cleared for it.
- Any change to the recording's order makes a RECUT, or an UNSEAL or a CLEAR with a version, stale, even a CLEAR for another seal. One that would change nothing is never stale.
- The log gives an UNSEAL's or a CLEAR's version as it was sent, even if it wasn't the current one.
- Two turns are the same only if both of their stretches are. Turns that overlap or touch are never merged.
- An order holds 2,000 turns, as counted after the request. A turn counts once for each seal that has it.
- An amendment that changes nothing keeps the version, and is logged like any other.
- The log is the only record of amendments, and is written just after each is saved. So a crash at that moment can leave one without its line, or without some of its turns, and a write that got `ERR down` but reached the disk has no line. Lines are also lost while the log can't be written.
- A line of the tokens file that repeats another's token is a bad line whatever its role, and so is one whose role is negative or over 2^30. To shut someone out, change their line and don't add a second one.
- Only someone who is listed in the tokens file with the role 1 or 2 can be cleared. Anyone who is cleared can be revoked.
- A request that was already being carried out when its token was withdrawn, or the tokens file broke, still completes.
- A malformed line gets its usual error even while the tokens file can't be used.
- SIGHUP has the tokens file read at once.
- A name that's listed with both the roles 1 and 2 is an interpreter.
- Names are compared byte for byte, so case and accents matter.
- A draft is `missing` to an interpreter, and to anyone's GET, REPAIR or PEAKS.
- A track is uploaded in order, and a draft's pieces can be replaced, even when the archive is full.
- A PUT gets `ERR full` only if nothing else is wrong with it. CREATE sets no room aside, so an abandoned draft takes only what was uploaded.
- If a draft is too damaged to be measured, the server logs that and starts, and new pieces get `ERR down`.
- REPAIR answers under the order as it was when it began, and gives that version. A seal that's confirmed meanwhile shows in the next one.
- A withheld sample counts as 0 in a waveform at every width, and the reply doesn't mark it.
- All of a waveform follows one version of the order, which its reply gives. If a clerk withholds more of it while it's being drawn, it's brought up to date before it's sent, however many times that takes. Any other change meanwhile may only show in the next one.
- REPAIR also lists a piece that was damaged or cut short on the caller's side.
- Room for a connection is decided when it signs in, by the role that its token has then. Clerks share the room too, so one with many connections may be refused another.
- A connection keeps its room until it's closed, which after an error takes up to eight seconds if its caller goes on sending.
- A connection is closed after five idle minutes, or a minute's silence partway through a request.
