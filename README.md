# Likely Birds Right Here
On a Costa Rican mountain, the birds change with every few hundred meters of climbing. This UDP server uses past checklists to tell a guide which birds are likeliest at a place, height and season, leaving out those that the guests have already seen. It also flags sightings that deserve a second look, which a reviewer can accept or reject. Species that are marked sensitive are kept out of its answers.

PROTOCOL.md describes the datagrams, NOTES.md has the rules, and AGENTS.md says where the code is.

## Try it
Build the server, make one key for the guides and one for the reviewers, and start it. A first start warns of DATA_THERE and BACKUP_SENT, which don't matter for a trial (see [Backing up and restoring](#backing-up-and-restoring)).

    stet build
    export BIRDS_KEY=$(openssl rand -hex 16)
    export BIRDS_REVIEW_KEY=$(openssl rand -hex 16)
    tmp/main --listen 127.0.0.1:7447 --species demo/species.csv --data data &

Once it says that it's listening, demo/phone.py can play a guide's phone. Fill the server with made-up checklists. Then give a latitude, a longitude, an elevation in meters and a date, and ask for the three likeliest birds other than species 16 and 17.

    $ demo/phone.py fill
    saved 3000 made-up checklists
    $ demo/phone.py suggest 9.53 -83.7 2200 2027-03-15 --seen 16 17 --count 3
     70.7%  15 Wilson's Warbler
     69.7%  14 Black-faced Solitaire
     36.3%  18 Fiery-throated Hummingbird
    from 52 complete outings within 5 km

A guide can also ask how unusual a sighting would be, and submit a checklist. Species 20 lives far above 300 m, and species 5 is sensitive.

    $ demo/phone.py judge 9.42 -83.7 300 2027-01-05 20
    unrecorded: 0.0%, reported on 0 outings. Take a second look!
    from 33 complete outings within 5 km
    $ demo/phone.py judge 9.42 -83.7 300 2027-01-05 5
    withheld: that species is sensitive
    $ demo/phone.py submit 9.53 -83.7 2200 2027-01-05 14 16 17 --minutes 90 --outing 5001
    saved as outing 5001

Everyone on a shared outing uses the same number, and `submit` chooses one if it's left out. If the phone can't tell whether a checklist was saved, it exits with code 1 and says which `--outing` to send it again with. A correction needs its `--outing` and a higher `--revision`.

### Reviewing a mistake
Once a mistake is saved, it vouches for itself in a judgment, but `check` still doubts it. A reviewer finds it with `next`, which shows the checklist after the one that it's given, and then rejects it.

    $ demo/phone.py submit 9.42 -83.7 300 2027-01-06 1 3 20 --minutes 60 --outing 5002
    saved as outing 5002
    $ demo/phone.py judge 9.42 -83.7 300 2027-01-06 20
    expected: 15.3%, reported on 1 outings
    from 35 complete outings within 5 km
    $ demo/phone.py check 9.42 -83.7 300 2027-01-06 1 3 20 --outing 5002
    1 doubtful
      0.0%  20 Volcano Junco
    from 34 complete outings within 5 km
    $ demo/phone.py next 9.53 -83.7 2200 2027-01-05 --outing 5001
    9.420000 -83.700000 300 2027-01-06 --outing 5002
    1 doubtful, of 3 species
      0.0%  20 Volcano Junco
    from 34 complete outings within 5 km
    $ demo/phone.py rule 5002 20 rejected
    saved
    $ demo/phone.py judge 9.42 -83.7 300 2027-01-06 20
    unrecorded: 0.0%, reported on 0 outings. Take a second look!
    from 35 complete outings within 5 km
    $ demo/phone.py next 9.42 -83.7 300 2027-01-06 --outing 5002
    no more checklists

The server doesn't know what has been reviewed, so a reviewer goes on by giving `next` the first line that it printed. A checklist is listed only once its date has ended everywhere, at 12:00 UTC on the next day. To find one that was sent or corrected later than that, give an earlier date.

To stop the server, send it SIGTERM, as `kill %1` does.

## What's proved
`stet prove` proves these for every input. They hold once a request gets as far as the search or the saved data, and any request may instead be told to try again later (status 130).

- Answers follow [the method below](#how-it-estimates), and miss no checklist that it would use. Being closer or taking longer never makes a checklist weigh less, though its distance and exact weight are only tested.
- The suggestions are the likeliest birds that haven't been seen, likeliest first. A sighting is flagged exactly when there's enough evidence and its chance is under 2%.
- An outing counts once, and a companion's copy of a checklist changes no answer.
- Adding an incomplete checklist never lowers a bird's chance in a judgment, or gets it flagged.
- A check finds just the doubtful birds, though cutting the list to 30 is only tested. The outing's own checklists change nothing in it, and nor do any from that date or later.
- A reviewer gets the next checklist that counts, with its doubtful birds and its total, once its date has ended. Going on from it skips none that's sent later and on time, unless the server's clock is set back.
- A rejected record counts in no answer, and lifting a ruling restores every answer. A submission changes no ruling, and a ruling changes no checklist.
- A sensitive or unlisted species is never suggested, doubted or judged, and its records change no byte of any answer. Nor do those records decide whether a checklist or a ruling is refused as a conflict (status 129). A checklist of only such birds, at revision 0, might as well not have been sent.
- A checklist or a ruling gets status 129 exactly when PROTOCOL.md says that it should. It's confirmed only after the store says that it's on disk, and only a later revision can replace it.
- A request is carried out only if all of it was signed with the right key, and the reply goes to its sender. No datagram can make the parser panic.

The proofs trust the libraries, such as the store and the HMAC. Apart from the parser's, they say nothing of a request that panics or runs out of time. Nor do they cover how long a reply takes, or refusals for lack of memory or disk, and sensitive records do take some time and room. A correction that only adds or removes a sensitive bird can be noticed, as NOTES.md says.

## What's only tested
`stet test --scripts` tests these, and runs the phone's examples above.

- Distances, seasons and the size of a checklist's weight are right. Whole answers are compared with plain models.
- A request's fields are read correctly, including the birds that were seen, and replies are laid out as PROTOCOL.md says.
- A valid request gets as far as the search or the saved data, and a checklist with a future date doesn't.
- A reviewer doesn't skip a checklist that's still being saved when its date ends.
- Confirmed checklists and rulings outlast crashes, power cuts and a full disk, and phones can send them at the same time.
- A walk counts once if it's sent again as the phone says.
- A submission gives no sensitive bird away when memory or the disk is full.
- Each species has the status on its own line of the species file. The server doesn't start with a bad file or a bad key, or on a folder that's in use.
- A copy of the data folder restores its checklists and rulings.
- Eight questions at once fit in the memory given below, and one that doesn't fit is refused. A burst of slow questions holds up no submission.

## Running a server
### Keys
The guides share BIRDS_KEY, and the reviewers share BIRDS_REVIEW_KEY. Each must be 16 bytes or more, and they must differ. Don't begin one with a prefix such as `hex:`, which the server would decode and the phone wouldn't. If the reviewers' key is unset or empty, nobody can review or rule, but saved rulings still apply.

### The species file
The file is CSV, with the columns `id` (1 to 65,535) and `status` (`ordinary` or `sensitive`), and any others are ignored. No cell may have a line break, since two ditto marks (") would then join their rows. If one does, the server names the line and exits with code 2.

The only way to mark or unmark a species is to edit the file and restart the server, and that applies to the records that it already has. A species that's dropped from the file is hidden like a sensitive one. Its records are kept, and count again once it's listed as ordinary.

### Backing up and restoring
All of the checklists and rulings are in the `--data` folder. To back it up, stop the server, wait for it to exit, copy the folder and start it again. The copy has the sensitive records too, so keep it private. The species file and the keys aren't in it, so keep those as well.

    cp -a data data-backup

To restore it, stop the server, wait for it to exit, put the copy in the folder's place and start it again. Whatever was saved after the copy was taken is lost.

    mv data data-replaced
    cp -a data-backup data

**Never move or replace the folder while the server is running.** It can go on confirming checklists that it saves only in the old folder, and those are lost. A second server on a folder that's in use exits with code 3, and the first carries on.

The warnings at startup are about two variables:
- **DATA_THERE.** A server that finds no data starts empty, even if the path is mistyped or its disk isn't mounted. Set `DATA_THERE=1` after the first start, and it will exit with code 2 instead.
- **BACKUP_SENT.** This names the folder where Stet's own backup tool leaves its receipts, and the server warns if it finds none. It can't see a copy that you make yourself, so once you take those, set `BACKUP_SENT=none` to stop the warning. The server never makes a backup itself.

### Upgrading
Take a backup first. The server upgrades the earliest builds' data as it starts, and those can't read it afterward. Nor can a build from before rulings read data that has one.

### The network
Requests are signed but not encrypted, and replies are neither, so use a VPN on a network that you don't trust. Otherwise someone who watches it can read a checklist, sensitive birds included. They can replay a request with no key, to get its answer, get it saved or crowd out other questions. Someone who can alter the traffic can also tell a phone that its checklist or ruling was saved.

### Memory, disk and speed
STET_MEMORY sets the server's memory limit. Once the saved data takes 70% of it, or the server can't see 16 MiB free on its disk, submissions and rulings get status 130. The data and the questions share about four fifths of the limit, and questions are still answered if they fit. One that doesn't gets status 130.

A question needs up to about 200 bytes for each checklist within its reach, and 4 for each bird on those. Up to 8 run at once, and a phone's resend counts as another, so allow 8 times as much. These were the limits with STET_MEMORY=512M, and checklists of 40 birds that were all at one spot:

| Questions at once | Answered with | Some refused with |
|-|-|-|
| 1 | 1,300,000 checklists | 1,400,000 |
| 2 | 900,000 | 1,000,000 |
| 4 or 8 | 500,000 | 600,000 |

If `next` keeps getting status 130, restart the server with a higher STET_MEMORY. Until then, a reviewer can give `next` a higher outing or a later date until it answers, and go back later for what was skipped.

A question took about 1 ms with 200,000 checklists spread over a country, and 30 to 320 ms at a spot that had 100,000.

## How it estimates
The search takes the first of these reaches that has enough evidence, which is 20 complete outings with a total weight of at least 2. If none has, it uses the last, and the reply says that there were too few. Once it has widened to take in a busy place, that can outweigh a few nearer checklists.

| Reach | Distance under | Height under | Time of year under |
|-|-|-|-|
| 0 | 2 km | 150 m | 15 days |
| 1 | 5 km | 200 m | 30 days |
| 2 | 15 km | 300 m | 45 days |
| 3 | 40 km | 400 m | 90 days |
| 4 | 100 km | 500 m | 184 days, which is all year |

- **A checklist's weight** is the product of its closeness in those three ways, and a factor for its time. Each closeness falls steadily from 1 to 0 at the edge of the reach. The factor is 2m / (m + 60) for m minutes, so an hour is 1. An incomplete checklist gets a quarter of that weight.
- **An outing** counts *for* each species that anyone on it reported, with the weight of its heaviest checklist. It counts *against* the others with the weight of its heaviest complete checklist, if it has one.
- **A species' chance** is for / (for + against + 0.1). It's the chance that an outing finds the bird, and not that the bird is there.
- **A sighting** is expected from 10%, uncommon from 2%, rare below that, and unrecorded with no records. The last two deserve a second look. With too few checklists, the server says that it can't tell.
- **A doubtful bird** is one that would deserve a second look on only other outings' checklists with an earlier date, unless a reviewer has accepted it for its outing.
- **A blank checklist** has no species that's listed as ordinary today. It counts for nothing, or an hour at a sensitive bird's nest would show as a walk that found no birds.
- **A rejected bird** counts as left off every checklist of its outing. One that's left with no ordinary species counts for nothing too.
- **A checklist's total** is the number of different ordinary species on its outing's checklists at that place and date, as corrected, less the rejected ones. It leaves out sensitive birds, so it can be lower than the guide's own figure.
