# Reviews

## 2027-01-07, at 61f7346
Two bugs, both seen on the built server. Neither loses data or sends sealed audio.

### Bug 1: once the archive has grown, interpreters can lock the clerks out
**Input.** Run the server with README.md's `ulimit -n 1024`, as both the soft and the hard limit. Upload and publish 20 hearings of two hours, each with two tracks at 48 kHz (27 GB), and restart. Eight interpreters take turns to open connections, signing in on each and leaving it idle, until no more are answered. A clerk then connects to send `SEAL h0 p q 0 1 e 0 1`.

**Right answer.** The interpreters get `ERR busy` while there's still room, and the clerk gets `OK`. That's rule 8 in NOTES.md, and README.md says that an eighth of 704 connections is kept for clerks. It's what happens with an empty data folder.

**What it did.** 543 connections signed in, and nobody got `ERR busy`. The process then had 1,024 files open, of which 480 were open before anyone connected.
- A clerk's AUTH got no reply, in four tries of five seconds each.
- A clerk who was already signed in got `ERR down` for SEAL, and an interpreter got it for INFO. The log said that nobody is served `until the tokens file is mended`, though that file was good.
- Service came back once some connections had closed.

529 people with one connection each did the same. Uploads alone can also use up the files: with `ulimit -n 256` and one connection, a PUT of the sixth such hearing got `ERR down`, with plenty of disk free. No recording can be removed, and README.md doesn't say that the file limit has to grow with the archive.

### Bug 2: shortening a long turn once a second holds up waveforms for as long as it goes on
**Input.** Publish an hour at 48 kHz as `h`, and send `SEAL h closed q 0 168000000 e 0 168000000`. Eight uncleared callers each send `PEAKS h q 0 48000 3600`. Once a second, the clerk sends a RECUT of that one turn which ends it 48,000 samples sooner.

**Right answer.** Each waveform within five seconds, as the ticket asks. With no RECUTs, all eight took 1.1 s. NOTES.md has a waveform wait only if a clerk withholds more of it, and README.md only if she reseals much of a track many times a second. Here nothing new is withheld, and each RECUT changes one column.

**What it did.** None of the eight was answered until the clerk stopped, 121 s later. The same happened to 32 callers with a RECUT every three seconds, and to a single caller with ten a second. Single RECUTs do no such harm, so this is much the lesser bug.

### Named gaps, for the owner to decide
Each is in README.md or NOTES.md already, and could hurt a user.
- **A journal that's cut short after a crash unseals.** After a kill, I cut 200 bytes off its data. The server logged that and started, and ana was sent the passage that had been sealed last. After a clean stop it refuses to start on a journal that has lost writes. Should it wait for an operator after a crash too?
- **A log that isn't read loses amendments,** and it's their only record. With standard error on a stalled pipe, 22 amendments were confirmed and 11 were logged. A CLEAR was among those lost. The log says only how many lines were dropped.
- **A name that's given to a second person keeps its clearances.** A new token under the name beto heard what the first beto was cleared for.
- **A reply that's under way outlasts a seal.** A caller who asked ahead and read late got five seconds of audio after they were sealed. A REPAIR that began before a seal, and ended 0.4 s after it, still passed the sealed piece, under the older version.

### What else I tried, and found right
- 14,724 replies to GET, REPAIR and PEAKS against a model of my own, while a clerk made 3,000 random amendments, at rates from 1 to 441.
- Numbers at and past their limits, odd names, CRLF, half-closed connections, and a SEAL or a RECUT whose last line was cut off.
- 32 odd tokens files, and one behind a link that was moved. No token reached the log.
- Each of the store's data files removed, cut short or with a bit flipped, after a stop and after a kill. Also the folder behind a link, swapped or removed while in use, a second server on it, failing writes, and 40 kills straight after a SEAL.
- 2,000 seals with eight people cleared for each, and 300 callers who each drew an hour at once. A SEAL waited 0.3 s at most.
- With little stored, floods of silent, refused and malformed connections. A clerk always got in.
