# Notes

## Rules that must always hold
1. Once a passage is sealed, neither it nor its linked interpretation is sent to someone who isn't cleared for it, even as a waveform.
2. Silencing never changes a track's length or timing, and I get every sample that I'm allowed to hear just as it was recorded.
3. When I come back, I'm told to replace exactly the pieces whose bytes changed.
4. Only a clerk's write changes what's stored, so asking for a waveform doesn't. An amendment changes only the seal that it names, and an EXTEND or a RECUT never changes who is cleared.
5. A seal or a piece that the server confirmed is still there after a crash.
6. Nobody hears a recording before a clerk publishes it, and after that its audio never changes.
7. A turn stays sealed, in both of its stretches, until its seal is lifted or a RECUT leaves it out. An amendment that names any version but the current one changes nothing. An amendment happens whole or not at all, even in a crash, so what's withheld from me both before and after it is never sent to me in between.
8. However large an archive the server has accepted, and however many connections interpreters open and keep, a clerk can sign in and seal, and the server restarts under the same file limit.
9. Two seconds after the tokens file stops listing a token with the role 1 or 2, no new request is served for it, whatever else is wrong with the file.
10. Trouble with the tokens file never changes a seal or a clearance, and what the log says about that file never shows a token.
11. A waveform's columns follow each other with no gap or overlap, wherever the pieces are cut.
12. Any stretch of any recording can be sealed, while its order has room.
13. Each amendment that a clerk is told was accepted has one line in the log, followed for an EXTEND or a RECUT by every turn that was sent, unless a crash, a stalled pipe or a full disk loses a line. No name can forge one.
14. However long a waveform or a repair takes, an upload doesn't make it fail.

## Other rules
These are in neither SPEC.md nor README.md.

### Seals
- A turn covers only its two stretches. Words that can be heard on another microphone take another turn, with the same interpretation. For words that were never interpreted, link a single sample of another track, if there is one.
- Two turns are the same only if both of their stretches are. Turns that overlap or touch are never merged.
- An order's 2,000 turns are counted as they would be after the request, and a turn counts once for each seal that has it.
- Where seals overlap, a person has to be cleared for all of them to hear the overlap.
- A seal applies to every piece that's built after it's confirmed, even for a request that was already queued.
- Lifting a seal forgets who was cleared for it.
- A clearance can be revoked even if its name has left the tokens file.
- An amendment that changes nothing is logged like any other, and the log repeats the version that it named, even if that wasn't the current one.

### Audio
- A draft's pieces can be replaced, even when the archive is full.
- A PUT gets `ERR full` only if nothing else is wrong with it. CREATE sets no room aside, so an abandoned draft takes only what was uploaded.
- If a draft is too damaged to be measured, the server logs that and starts, and new pieces get `ERR down`.
- An amendment that's made while a waveform is being drawn, and withholds no more of it, may only show in the next one.

### Callers
- Names are compared byte for byte, so case and accents matter.
- A name that's listed with both the roles 1 and 2 is an interpreter.
- A line of the tokens file that repeats another's token is a bad line whatever its role, and so is one whose role is negative or over 2^30. To shut someone out, change their line and don't add a second one.
- SIGHUP has the tokens file read at once.
- A request that was already being carried out when its token was withdrawn, or the tokens file broke, still completes.
- A malformed request gets its usual error even while the tokens file can't be used.
- Room for a connection is decided when it signs in, by the role that its token has then. Clerks share the room too, so one with many connections may be refused another.
- A connection keeps its room until it's closed, which after an error takes up to eight seconds if its caller goes on sending.
- A connection is closed after five idle minutes, or a minute's silence partway through a request.
