# Reviews
Bugs 1 to 4 have since been fixed, and UNSEAL and CLEAR can name a version. The other gaps stay, as known limits.

## 2027-01-07, at 61f7346
Two bugs, both seen on the built server. Neither loses data or sends sealed audio.

### Bug 1: once the archive has grown, interpreters can lock the clerks out
**Input.** Run the server with README.md's `ulimit -n 1024`, as both the soft and the hard limit. Upload and publish 20 hearings of two hours, each with two tracks at 48 kHz (27 GB), and restart. Eight interpreters take turns to open connections, signing in on each and leaving it idle, until no more are answered. A clerk then connects to send `SEAL h0 p q 0 1 e 0 1`.

**Right answer.** The interpreters get `ERR busy` while there's still room, and the clerk gets `OK`. That's rule 8 in NOTES.md, and README.md says that an eighth of 704 connections is kept for clerks. It's what happens with an empty data folder.

**What it did.** 543 connections signed in, and nobody got `ERR busy`. The process then had 1,024 files open, of which 480 were open before anyone connected.
- A clerk's AUTH got no reply, in four tries of five seconds each.
- A clerk who was already signed in got `ERR down` for SEAL, and an interpreter got it for INFO. The log said that nobody is served `until the tokens file is mended`, though that file was good.
- Service came back once some connections had closed.

529 people with one connection each did the same. Uploads alone can also use up the files: with `ulimit -n 256` and one connection, a PUT of the sixth such hearing got `ERR down`, with plenty of disk free. No recording can be removed, and README.md doesn't say that the file limit has to grow with the archive.

### Bug 2: shortening a long turn once a second holds up waveforms for as long as it goes on
**Input.** Publish an hour at 48 kHz as `h`, and send `SEAL h closed q 0 168000000 e 0 168000000`. Eight uncleared callers each send `PEAKS h q 0 48000 3600`. Once a second, the clerk sends a RECUT of that one turn which ends it 48,000 samples sooner.

**Right answer.** Each waveform within five seconds, as the ticket asks. With no RECUTs, all eight took 1.1 s. NOTES.md has a waveform wait only if a clerk withholds more of it, and README.md only if she reseals much of a track many times a second. Here nothing new is withheld, and each RECUT changes one column.

**What it did.** None of the eight was answered until the clerk stopped, 121 s later. The same happened to 32 callers with a RECUT every three seconds, and to a single caller with ten a second. Single RECUTs do no such harm, so this is much the lesser bug.

### Named gaps, for the owner to decide
Each is in README.md or NOTES.md already, and could hurt a user.
- **A journal that's cut short after a crash unseals.** After a kill, I cut 200 bytes off its data. The server logged that and started, and ana was sent the passage that had been sealed last. After a clean stop it refuses to start on a journal that has lost writes. Should it wait for an operator after a crash too?
- **A log that isn't read loses amendments,** and it's their only record. With standard error on a stalled pipe, 22 amendments were confirmed and 11 were logged. A CLEAR was among those lost. The log says only how many lines were dropped.
- **A name that's given to a second person keeps its clearances.** A new token under the name beto heard what the first beto was cleared for.
- **A reply that's under way outlasts a seal.** A caller who asked ahead and read late got five seconds of audio after they were sealed. A REPAIR that began before a seal, and ended 0.4 s after it, still passed the sealed piece, under the older version.

### What else I tried, and found right
- 14,724 replies to GET, REPAIR and PEAKS against a model of my own, while a clerk made 3,000 random amendments, at rates from 1 to 441.
- Numbers at and past their limits, odd names, CRLF, half-closed connections, and a SEAL or a RECUT whose last line was cut off.
- 32 odd tokens files, and one behind a link that was moved. No token reached the log.
- Each of the store's data files removed, cut short or with a bit flipped, after a stop and after a kill. Also the folder behind a link, swapped or removed while in use, a second server on it, failing writes, and 40 kills straight after a SEAL.
- 2,000 seals with eight people cleared for each, and 300 callers who each drew an hour at once. A SEAL waited 0.3 s at most.
- With little stored, floods of silent, refused and malformed connections. A clerk always got in.

## 2027-01-07, a second review, at 6c63f29
Two more bugs, both seen on the built server with `ulimit -n 1024`. Neither loses data or sends sealed audio. The code hasn't changed, so bugs 1 and 2 are still open.

### Bug 3: one interpreter can shut the clerks out by going on sending after `ERR busy`
**Input.** Start with an empty data folder, and publish two seconds of audio as `h`. The interpreter ana opens 100 connections a second, and sends her own AUTH on each. On every one she then sends `INFO h` each 50 ms, whatever the reply was, until the server drops it. After ten seconds, a clerk keeps connecting afresh to sign in and SEAL.

**Right answer.** The clerk gets `OK` every time. That's rule 8 in NOTES.md, and README.md says that an eighth of the connections is kept for clerks. Its warning about floods is to keep strangers out with a VPN, but ana has a valid token and is inside it.

**What it did.** ana was let in 308 times and refused after that, as she should be. But 18 of the clerk's 43 AUTHs got `ERR busy` too, and the log said that all 704 connections were taken.
- At 300 connections a second, sending each 20 ms, three of the clerk's four tries got no reply in five seconds. A stranger with a wrong token did the same.
- At 60 a second, sending each 20 ms, 7 of 44 tries got `ERR busy`.
- If ana sends only each 100 ms, or nothing, the clerk always gets in, which is why the first review's floods did no harm.

A clerk who was already signed in could still seal, and service came back when ana stopped. It takes a hostile or badly broken client, but no archive, so it isn't bug 1.

### Bug 4: while a clerk uploads, a waveform that takes a minute gets `ERR down`
**Input.** In an empty data folder, publish an hour of one track at 48 kHz as `h`. Sign in 500 interpreters, with one connection each. A clerk begins to upload a two-hour hearing, one PUT after another. Five seconds later, each interpreter sends `PEAKS h q 0 48000 3600`.

**Right answer.** Each gets the waveform, however slowly. `h` is published and never changes, and README.md keeps `ERR down` for a store that failed or a tokens file that can't be used. Without the upload, all 500 were answered, in 105 s.

**What it did.** After about 60 s, all 500 got `ERR down` and nothing else, in three runs out of three. The log said `the store failed: saved rows weren't read in time`, though nothing was wrong with the disk or the data.
- Eight callers are enough if bug 2 holds them up. With its input and an upload, all eight got `ERR down` after 58 s. NOTES.md says that a waveform is brought up to date "however many times that takes".
- It depends on timing. When 500 callers connected as they asked, two runs passed, and in two with a cold cache and SEALs about 460 failed.
- 300 callers just finished, in 59 s. I never saw it for REPAIR, even when 500 took 280 s.

### Gaps, for the owner to decide
- **Sending a write again, as README.md advises, can undo another clerk's.** rosa sent `UNSEAL h t`, luz sealed other words under the name `t`, and rosa repeated her UNSEAL as if its reply had been lost. It got `OK`, and ana was sent those words. A repeated CLEAR likewise undid luz's REVOKE. Only RECUT names a version. Should these two as well?
- **A full disk under the log loses amendments,** even if the log is a file, as README.md advises. I imitated one with a file size limit. Two CLEARs and a REVOKE were confirmed, and the log later said only that three lines weren't written. Rule 13 has no such exception.
- **A crash leaves seals with no line in the log,** as NOTES.md says. In 15 kills with 12 connections sealing, 84 seals were stored and never logged. None had been confirmed.
- **Amendments made at the same time are logged out of order,** as in versions 1, 4, 5, 2, 3, and their times follow the lines. So the log has to be read by version, which README.md doesn't say.
- **One interpreter can slow a SEAL to 17 s** if the file limit is raised, as bug 1 calls for. With `ulimit -n 20000`, one got 4,798 connections and kept them all busy with PEAKS. With 1,024 and four interpreters, a SEAL took about 2 s.

### What else I tried, and found right
- 63,000 confirmed SEALs across 45 stops by SIGTERM, SIGINT and SIGKILL. Each was stored, and logged with its version.
- Upgrading 2,205 seals that the build at 38169e5 stored, with kills from 1 to 200 ms into the first start. Going back to that build either gave the same answers or refused to start. It refuses after a CREATE too, and not only after a seal.
- 500 connections that pipelined GET, INFO, REPAIR or PEAKS, and full servers with `STET_MEMORY` at 64 and 256 MB. A clerk always signed in and sealed, and the tokens file was never taken for broken.
- Downloads at 4 to 32 KB/s for eight minutes, asking for 1 to 3,600 pieces ahead, and a PUT at 1 KB/s. Only some who asked ahead at 1 KB/s were cut off.
- A flipped bit in stored audio, followed by 14 GB of uploads and restarts. Only that piece got `ERR down`, and sealing went on.
- 2,000 seals with seven people cleared for each, all with names of 128 bytes. A CLEAR took 30 ms. I didn't go on to 100 people.
- Hashed tokens, a hash sent as the token, swapped columns and a byte order mark in the tokens file, and odd paths for `--tokens` and `--data`.
