# Likely Birds Right Here
A UDP server that estimates which birds are likely at a place, height and season, from past checklists. A guide's phone can submit a checklist, ask for the likeliest birds that the guests haven't seen yet, or ask whether a sighting, or any on a list, deserves a second look. A reviewer's phone can go through the checklists, and accept or reject their records. PROTOCOL.md has the datagrams, and NOTES.md has the rules.

## Try it
Build the server and start it. The guides' phones share the key, which must be 16 bytes or more. It's used as it's written, so don't begin it with a prefix such as `hex:`, which the server would decode. The reviewers share a second key, of which the same is true, and it must differ from the first. Without it nobody can review or rule, but saved rulings still apply. An empty BIRDS_REVIEW_KEY counts as not set, and the server starts with a warning.

    stet build
    export BIRDS_KEY=$(openssl rand -hex 16)
    export BIRDS_REVIEW_KEY=$(openssl rand -hex 16)
    tmp/main --listen 127.0.0.1:7447 --species demo/species.csv --data data &

demo/phone.py plays a phone. A visit is a latitude, a longitude, an elevation and a date.

    $ demo/phone.py fill
    saved 3000 made-up checklists
    $ demo/phone.py suggest 9.53 -83.7 2200 2027-03-15 --seen 16 17 --count 3
     70.7%  15 Wilson's Warbler
     69.7%  14 Black-faced Solitaire
     36.3%  18 Fiery-throated Hummingbird
    from 52 complete outings within 5 km
    $ demo/phone.py judge 9.42 -83.7 300 2027-01-05 20
    unrecorded: 0.0%, reported on 0 outings. Take a second look!
    from 33 complete outings within 5 km
    $ demo/phone.py judge 9.42 -83.7 300 2027-01-05 5
    withheld: that species is sensitive
    $ demo/phone.py submit 9.53 -83.7 2200 2027-01-05 14 16 17 --minutes 90 --outing 5001
    saved as outing 5001

With no `--outing`, `submit` chooses a new number. If it ends by no reply, status 130 or Ctrl-C, the checklist may have been saved, so it exits with code 1 and says which `--outing` to send it again with. A `--revision` above 0 is refused without one.

A mistake vouches for itself in a judgment, once it's saved. A check still doubts it, and a reviewer can find it and reject it. `next` shows the checklist after the one that it's given, and its first line is what to give it to go on. Its second has the checklist's total, which leaves out sensitive and rejected birds.

    $ demo/phone.py submit 9.42 -83.7 300 2027-01-06 1 3 20 --minutes 60 --outing 5002
    saved as outing 5002
    $ demo/phone.py judge 9.42 -83.7 300 2027-01-06 20
    expected: 15.3%, reported on 1 outings
    from 35 complete outings within 5 km
    $ demo/phone.py check 9.42 -83.7 300 2027-01-06 1 3 20 --outing 5002
    1 doubtful
      0.0%  20 Volcano Junco
    from 34 complete outings within 5 km
    $ demo/phone.py next 9.53 -83.7 2200 2027-01-05 --outing 5001
    9.420000 -83.700000 300 2027-01-06 --outing 5002
    1 doubtful, of 3 species
      0.0%  20 Volcano Junco
    from 34 complete outings within 5 km
    $ demo/phone.py rule 5002 20 rejected
    saved
    $ demo/phone.py judge 9.42 -83.7 300 2027-01-06 20
    unrecorded: 0.0%, reported on 0 outings. Take a second look!
    from 35 complete outings within 5 km
    $ demo/phone.py next 9.42 -83.7 300 2027-01-06 --outing 5002
    no more checklists

`next` lists a checklist only once its date has ended everywhere on Earth, at 12:00 UTC on the next day. So a reviewer who has caught up misses none that's sent by then. A reviewer must still go back for one that's sent or corrected after that time, by giving `next` an earlier date.

The species file is CSV, with the columns `id` (1 to 65,535) and `status` (`ordinary` or `sensitive`). The server ignores any others. No cell may have a line break, since two ditto marks (") would then join their rows. If one does, the server exits with code 2, and names the line where the first such row begins. The only way to mark or unmark a species is to edit the file and restart the server, and that applies to the records that it already has. A species that's dropped from the file is hidden like a sensitive one. Its records are kept, and count again once it's listed as ordinary. SIGTERM stops the server.

Data from before checklists had slots (src/state.stet) is upgraded at startup. An older build can't read it after that, so take a backup first. Nor can a build from before rulings read data that has one.

Requests are signed but not encrypted, and replies are neither. Someone who can watch the network can read a checklist as it's sent, sensitive birds included. Someone who records a request can send it again, with no key, to get its answer, even a reviewer's, get its checklist or ruling saved or crowd out other questions. Someone who can alter the traffic can tell a phone that its checklist or ruling was saved. The remedy for all of these is a VPN, so use one on a network that you don't trust.

## How it estimates
The search takes the first of these reaches that has enough evidence, which is 20 complete outings with a total weight of at least 2. If none has, it uses the last, and the reply says that there were too few. Once it has widened to take in a busy place, that can outweigh a few nearer checklists.

| Reach | Distance under | Height under | Time of year under |
|-|-|-|-|
| 0 | 2 km | 150 m | 15 days |
| 1 | 5 km | 200 m | 30 days |
| 2 | 15 km | 300 m | 45 days |
| 3 | 40 km | 400 m | 90 days |
| 4 | 100 km | 500 m | 184 days, which is all year |

- **A checklist with no ordinary species** is *blank*, and counts for nothing, even if it's complete. It adds no outing and no weight, counts against no bird, and doesn't change how far the search goes. Otherwise an hour at a sensitive bird's nest would show as a walk that found nothing. It's still kept, and counts in full if one of its species is later listed as ordinary.
- **A checklist's weight** is the product of its closeness in those three ways, and a factor for its time. Each closeness falls steadily from 1 to 0 at the edge of the reach. The factor is 2m / (m + 60) for m minutes, so an hour is 1. An incomplete checklist gets a quarter of that weight.
- **An outing** counts *for* each species that anyone on it reported, with the weight of its heaviest checklist. It counts *against* the others with the weight of its heaviest complete checklist, if it has one.
- **A species' chance** is for / (for + against + 0.1). It's the chance that an outing finds the bird, and not that the bird is there.
- **A sighting** is expected from 10%, uncommon from 2%, rare below that, and unrecorded with no records. The last two deserve a second look. With too few checklists, the server says that it can't tell.
- **A doubtful bird** is one that would deserve a second look on only other outings' checklists with an earlier date, unless a reviewer has accepted it for its outing.
- **A checklist's total** is the number of different ordinary species on all of its outing's checklists at that place and date, less the rejected ones. It leaves out sensitive birds, or it would show a reviewer where and when one was found. So it can be lower than the guide's own figure.
- **A rejected bird** counts as left off every checklist of its outing. One that's left with no ordinary species counts for nothing, as a blank one does.

A question's time grows with the checklists nearby. One took about 1 ms with 200,000 spread thinly over a country, and 30 to 320 ms at a spot that had 100,000.

A check or a reviewer's `next` makes one search, as a judgment does: each took about 120 ms at a spot with 100,000 outings of 40 birds. With a ruling on a quarter of those, all three took about 210 ms. `next` also steps over the checklists that count for nothing, wherever they are, and reads all that its outing has on that day. 50,000 of the first added 60 ms, and 50,000 of the second 25 ms.

## Memory
STET_MEMORY sets the server's limit. The saved data and the questions share about four fifths of it, and a question that doesn't fit gets status 130.

A question needs up to about 200 bytes for each checklist within its reach, and 4 for each bird on those. For 100,000 checklists of 40 birds it took 16 MB, and keeping them took 15 MB. Up to 8 questions run at once, and each needs its own memory, so allow 8 times as much. A phone's resend of a slow question counts as one more. With STET_MEMORY=512M, and checklists of 40 birds that were all at one spot, these were the limits:

| Questions at once | Answered with | Some refused with |
|-|-|-|
| 1 | 1,300,000 checklists | 1,400,000 |
| 2 | 900,000 | 1,000,000 |
| 4 or 8 | 500,000 | 600,000 |

The demo phone resends after a second, so it alone was refused with 1,000,000. The server goes on taking checklists past those sizes, until they fill 70% of its memory, or it can't see 16 MiB free on its disk. Submissions and rulings then get status 130, and questions are still answered if they fit.

If `next` keeps getting status 130, restart the server with a higher STET_MEMORY, and ask again. Until then, a reviewer can skip that checklist. The reply doesn't say which it is, so give `next` a higher outing or a later date, until it answers. Note where you were, and go back for what you skipped.

## What's proved
src/method.stet has the method above as formulas, and src/promises.stet has the proofs that compare two sets of saved checklists and rulings.

A *record* is an outing's report of one species. A species and its records are *hidden* if it's sensitive, or isn't in the species file. A bird on a checklist *counts* unless it's hidden or rejected, and a checklist counts if one of its birds does.

The rules about answers and saving hold once a request gets as far as the search or the store, which keeps the saved data. That a valid request gets that far is only tested. Any request may instead get status 130, as when the store fails.

**Answers**
- An answer follows the method, and misses no checklist that the method would use. That covers where the search stops, the number of outings, each chance and each verdict. The size of a checklist's weight, and how far away it is, are only tested.
- The suggestions are the likeliest recorded birds that the question didn't list as seen, likeliest first, and ties go by species number. The reply's bytes have just those birds and chances, in that order.
- A hidden species is never suggested or doubted, and a sighting of one is never judged.
- A sighting is flagged exactly when there's enough evidence and its chance is under 2%.
- An outing counts once, for or against each species, and a companion's copy of a checklist changes no answer.
- Only a complete checklist counts against a bird. Adding incomplete ones never lowers a bird's chance in a judgment, gets it flagged or changes how far that search goes.
- Rulings aside, a checklist has some weight exactly if it's within reach and isn't blank. Being closer or taking longer never makes it weigh less.
- If no birds have been seen yet and the search finds a complete outing, at least one bird is suggested.

**Doubts and rulings**
- A doubt list has just the birds that are doubtful, least likely first, and ties go by species number. Cutting it to 30 and writing its bytes are only tested.
- An outing's own checklists change nothing in a check for it, and nor do any with the check's date or a later one.
- A reviewer gets the first checklist that counts after the one that was given, and only once its date has ended everywhere. It comes with the doubt list of all the birds that count at that outing, place and date. The server says that there are no more only if none is left whose date has ended. It may go by an earlier time than its clock's, to wait for a checklist that's being saved, and choosing that time is only tested.
- A checklist that a reviewer is given comes before every one whose date hasn't ended. So going on from it skips none that's sent later and on time, unless the server's clock is set back.
- Its total is the number of different species among those birds, so each counts once however many companions report it, and no hidden or rejected one counts. It's at least 1, and never less than the number of doubtful birds. It always fits in two bytes, and the reply ends with them.
- A rejected record counts in no answer. Asked at the same moment, two servers give the same answers if the same birds count on their checklists and the same ones are accepted, whatever else was sent or ruled. So lifting a ruling restores every answer.
- A submission changes no ruling, and a ruling changes no checklist. No ruling affects whether a checklist gets status 129.
- A ruling gets status 129 exactly when its record has a different one, with the same revision or a later one. Otherwise it replaces just that record's ruling, and is confirmed only after the store says that it's on disk. One on a hidden species never reaches the store.
- No change to the store can drop a ruling, or alter one without a later revision. That's also checked on every write.

**Sensitive birds.** Take two servers with one species file, whose checklists differ only in hidden records, and whose rulings differ only on hidden species. Both have had the same corrections.
- Asked at the same moment, they give the same answer to every question, a reviewer's too, and it's encoded as the same bytes.
- Send each the same checklist, even with different sensitive birds, and both save it or both give status 129. They then still differ only in hidden records. Status 132 is given only for an unlisted species, and never for a sensitive one.
- Send each the same ruling on an ordinary species, and both save it or both give status 129. They still differ only in those ways.
- All this holds even if only one of them has a blank checklist at revision 0, complete or not. A blank one at a later revision looks like any other that takes a checklist back (see NOTES.md), whatever its place, date, minutes and completeness.

**Submissions and requests**
- A checklist gets status 129 exactly when PROTOCOL.md says that it should. Otherwise it's added, and only its own earlier revisions are removed. It's confirmed only after the store says that it's on disk.
- No change to the store can drop or alter a checklist unless its outing and observer have a later revision. That's also checked on every write.
- A request is carried out only if its signature was verified over the whole request, under the reviewers' key if it rules or lists a checklist, and otherwise under the guides'. The server sends only the result of carrying out a request, or a refusal, and sends it to that request's sender.
- No datagram can make the parser panic.

**Where the proofs stop**
- They trust the libraries, such as the store and the HMAC. Apart from the parser's, they say nothing about a request that panics or is stopped at its time limit.
- They don't hide a correction that only adds or removes a sensitive bird. A guide who knows the rest of that checklist can resend it, and learn that it was corrected with no change that shows. That suggests a sensitive bird at its place and date, though not which.
- They say nothing of how long a reply takes, or of refusals for lack of memory or disk. Hidden records take some time to skip, and some room.
- They don't cover reading a request's fields, the keys or the species file, or upgrading old data at startup.

## What's only tested
- Distances, seasons, and the numbers that go into a checklist's weight. In generated worlds, suggestions, judgments, checks and reviews are compared with plain models.
- Reading a request's fields, including the list of birds that were seen, and the rest of a reply's layout.
- That a reviewer who keeps catching up gets every checklist that comes in before its date ends, even one that's still being saved when it does.
- That a valid request gets as far as the store or the search, and that one with a future date doesn't.
- That each species has the status on its own line of the species file, and that the server doesn't start if a cell has a line break.
- That the server doesn't start if the reviewers' key is short, or is the guides' key.
- That 8 questions at once fit in the memory given above.
- That a question that's stopped for lack of memory gets status 130, and that a burst of slow questions holds up no submission, and other questions only for seconds.
- That a walk counts once if it's sent again as the demo phone says.
- That a confirmed checklist or ruling is kept through crashes, power cuts and a full disk, and that phones can submit and rule at the same time.
- That the whole server's replies, to generated submissions, rulings and power cuts, match a model that's never told of a sensitive bird, and that a submission gives none away when memory or the disk is full.
