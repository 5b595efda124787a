# Likely Birds Right Here
A UDP server that estimates which birds are likely at a place, height and season, from past checklists. A guide's phone can submit a checklist, ask for the likeliest birds that the guests haven't seen yet, or ask whether a sighting deserves a second look. PROTOCOL.md has the datagrams, and NOTES.md has the rules and the open questions.

## Try it
Build the server and start it. The guides' phones share the key, which must be 16 bytes or more.

    stet build
    export BIRDS_KEY=$(openssl rand -hex 16)
    tmp/main --listen 127.0.0.1:7447 --species demo/species.csv --data data &

demo/phone.py plays a phone. A visit is a latitude, a longitude, an elevation and a date.

    $ demo/phone.py fill
    saved 3000 made-up checklists
    $ demo/phone.py suggest 9.53 -83.7 2200 2027-03-15 --seen 16 17 --count 3
     70.7%  15 Wilson's Warbler
     69.7%  14 Black-faced Solitaire
     36.3%  18 Fiery-throated Hummingbird
    from 52 complete outings within 5 km
    $ demo/phone.py judge 9.42 -83.7 300 2027-01-05 20
    unrecorded: 0.0%, reported on 0 outings. Take a second look!
    from 34 complete outings within 5 km
    $ demo/phone.py judge 9.42 -83.7 300 2027-01-05 5
    withheld: that species is sensitive
    $ demo/phone.py submit 9.53 -83.7 2200 2027-01-05 14 16 17 --minutes 90 --outing 5001
    saved as outing 5001

The species file is CSV, with the columns `id` (1 to 65,535) and `status` (`ordinary` or `sensitive`). The server ignores any others. To mark a species, edit the file and restart the server, which also hides the records that it already has. SIGTERM stops it.

Requests are signed but not encrypted, and replies are neither. Someone who can watch the network can read a checklist as it's sent, sensitive birds included, so use a VPN on a network that you don't trust.

## How it estimates
The search takes the first of these reaches that has enough evidence, which is 20 complete outings with a total weight of at least 2. If none has, it uses the last, and the reply says that there were too few.

| Reach | Distance under | Height under | Time of year under |
|-|-|-|-|
| 0 | 2 km | 150 m | 15 days |
| 1 | 5 km | 200 m | 30 days |
| 2 | 15 km | 300 m | 45 days |
| 3 | 40 km | 400 m | 90 days |
| 4 | 100 km | 500 m | 184 days, which is all year |

- **A checklist's weight** is the product of its closeness in those three ways, and its effort. Each closeness falls steadily from 1 to 0 at the edge of the reach. Effort is 2m / (m + 60) for m minutes, so an hour is 1. An incomplete checklist gets a quarter of that weight.
- **An outing** counts *for* each species that anyone on it reported, with the weight of its heaviest checklist. It counts *against* the others with the weight of its heaviest complete checklist, if it has one.
- **A species' chance** is for / (for + against + 0.1). It's the chance that an outing finds the bird, and not that the bird is there.
- **A sighting** is expected from 10%, uncommon from 2%, rare below that, and unrecorded with no records. The last two deserve a second look. With too few checklists, the server says that it can't tell.

A question's time grows with the checklists nearby. With 200,000 saved, in 130 MB of memory, one took about 10 ms in thinly covered country, and 70 to 300 ms at a spot that had half of them.

## What's proved
- A suggestion is never a species that the question listed as seen, or one that's sensitive or unlisted. A sighting of a sensitive species is never judged.
- Two checklists that differ only in sensitive species add exactly the same to a search, and an incomplete one with nothing else adds nothing.
- Checklists with one outing number merge into one outing, which weighs as much as its heaviest, and counts once for or against each species. Only a complete checklist gives it weight against a species. A chance is the share of those weights that's given above.
- Suggestions come likeliest first, with no repeats. A recorded new bird is left out only if the list is full of ones that are at least as likely.
- The search stops at the first reach that has enough evidence, or else at the widest.
- Every checklist within reach has some weight, and no other has. Being closer or taking longer never makes it weigh less.
- A sighting is flagged exactly when there's enough evidence and its chance is under 2%.
- No datagram can make the parser panic.

Apart from the first, each of those is about one stage of an answer. That the stages are joined up correctly is only tested.

## What's tested or checked
In generated worlds, suggestions are compared with a plain model of the method above. Whole answers are also tested to be the same without the sensitive records or with companions' copies, and never to lose chance to an incomplete checklist.

Distances, seasons, the numbers in the method, the index that finds checklists by place, the datagrams' layout and the signature check are only tested. So is keeping a confirmed checklist through crashes, power cuts and a full disk.

Every write is checked at run time: a checklist is only ever replaced by a later revision.
