# The protocol
A request is one UDP datagram, and so is its reply. Numbers are big-endian. Every request is safe to repeat, so a phone that gets no reply sends it again.

A datagram that isn't a request gets no reply, and nor does one of over 8,192 bytes. On a mobile network, stay under 1,200.

## Requests
| Bytes | Field |
|-|-|
| 4 | `BRQ1` |
| 8 | an id, which the phone chooses at random and the reply repeats |
| 1 | the kind of request |
| 4 | latitude, signed, in millionths of a degree north |
| 4 | longitude, signed, in millionths of a degree east |
| 2 | elevation, signed, from -500 to 9,000 meters |
| 2, 1, 1 | the year, month and day, in local time |
| | the fields for that kind, as below |
| 32 | the HMAC-SHA-256 of all that comes before, under the key for that kind |

Kinds 5 and 6 are signed with the reviewers' key, and any other with the guides' key. The wrong key gets status 131, and so do kinds 5 and 6 if the server has no reviewers' key.

A species is a number from 1 to 65,535. A **species list** is in rising order, and gives each species by how far it is past the one before, as an unsigned LEB128 number. So 3, 5, 300 is `03 02 a7 02`. That's about a byte for each species. The list has no count, and may be empty.

### Kind 1: submit a checklist
| Bytes | Field |
|-|-|
| 8 | the outing: a random number, which everyone on a shared outing uses |
| 4 | the observer, which tells apart the checklists of one outing |
| 2 | the revision: 0 at first, and higher for each correction, which replaces the whole checklist |
| 2 | minutes spent looking, from 1 to 1,440 |
| 1 | 1 if the checklist is complete (it has every bird that was identified), or else 0 |
| | the species list |

An outing number is for one stop, on one date. A party that moves on takes a new one.

Sensitive species never get a checklist refused. One that differs from the saved one only in those, at the same revision, is confirmed, and both are kept. So it takes a higher revision to remove a sensitive bird, as it does any other.

A checklist with no ordinary species counts for nothing in any answer, whether it's complete or not, and whether it has only sensitive species or none at all. Unless a saved checklist gets it status 129, it's still confirmed and kept, and counts in full if one of its species is later listed as ordinary. At revision 0 it stands in the way of no other checklist. At a later revision it takes back the earlier ones, and late copies of those get status 129. No status depends on its place, date, minutes or completeness, once those are valid.

### Kind 2: suggest new birds
| Bytes | Field |
|-|-|
| 1 | the most suggestions to return, from 1 to 30 |
| | the species list of what's been seen already, which may have species that the server doesn't know |

### Kind 3: judge a claimed sighting
| Bytes | Field |
|-|-|
| 2 | the species |

Ask this before you submit the checklist that has the sighting, or it counts as evidence for itself. Kind 4 can be asked at any time.

### Kind 4: check a list
| Bytes | Field |
|-|-|
| 8 | the outing |
| | the species list |

The reply says which of those birds are doubtful. An ordinary bird is **doubtful** for an outing, at a place and date, if it isn't accepted for that outing, and kind 3 would flag it using only other outings' checklists with an earlier date. Sensitive species are passed over, and an unlisted one gets status 132.

### Kind 5: the next checklist to review
| Bytes | Field |
|-|-|
| 8 | the outing |

The checklists that count are ordered by date, outing, latitude, longitude and elevation, and those that are equal in all five are taken as one. The reply has the first that comes after the request's five values, even if none of its birds is doubtful. To go on, send back that reply's place, date and outing.

A checklist is listed only once its date has ended everywhere on Earth, at 12:00 UTC on the next day by the server's clock, and the checklists that came in before then are on disk. If only later ones are left, the status is 7. Meanwhile they count in every other answer, and can be ruled on.

The reply ends with the checklist's **total**, which is the number of different species that count on it, doubtful or not, and isn't cut at 30. It covers all the checklists that are taken as one, as they stand after any corrections. An accepted bird counts. A rejected one doesn't, and nor does a sensitive or unlisted one.

### Kind 6: rule on a record
This has no place or date, so these fields come straight after the kind.

| Bytes | Field |
|-|-|
| 8 | the outing |
| 2 | the species |
| 2 | the revision |
| 1 | the ruling: 0 for none, 1 for accepted or 2 for rejected |

A higher revision replaces the saved ruling for that outing and species, and an exact repeat gets status 1 too. Any other gets 129. A sensitive species gets 4 and an unlisted one 132, and nothing is saved.

A rejected bird counts as left off every checklist of its outing, and a checklist that's then left with no ordinary species counts for nothing. An accepted bird counts as before, and isn't doubtful for that outing.

A ruling is kept even if no checklist has that record yet, and it outlasts corrections, restarts and changes to the species file. It alters no checklist and no submission's status, so lifting it, with a ruling of 0, restores every answer.

## Replies
A reply is `BRA1`, the request's id, and a status byte.

| Status | Meaning |
|-|-|
| 1 | The checklist or the ruling is on disk. |
| 2 | Suggestions: a basis, and then 2 bytes of species and 2 of chance for each bird, likeliest first. Ties go by species number. |
| 3 | A basis, and then a judgment. |
| 4 | The species is sensitive, so the judgment is withheld, or the ruling isn't saved. |
| 5 | A doubt list. |
| 6 | A checklist to review: its place and date (14 bytes, as in a request), its outing (8), the doubt list of its birds that count, and its total (2). |
| 7 | There are no more checklists to review yet. |
| 128 | The request is malformed, or a field is out of range. |
| 129 | A different checklist is saved for this outing and observer, with this revision or a later one. Sensitive species aren't compared, and two checklists with no ordinary species differ only by revision. For kind 6, a different ruling is saved with this revision or a later one. |
| 130 | The server is busy, full or failing. A checklist or a ruling may or may not have been saved, so send it again later. |
| 131 | The signature is wrong. |
| 132 | A species isn't in the server's species file. |
| 133 | The checklist's date hasn't begun yet, anywhere on Earth. |

A **chance** is in hundredths of a percent. A **basis** says what the answer rests on:

| Bytes | Field |
|-|-|
| 1 | how far the search widened, from 0 to 4 (README.md has the distances) |
| 1 | 1 if it found enough checklists, or 0 if even the widest search found too few |
| 4 | the number of complete outings that it found, leaving out checklists with no ordinary species |

A **judgment** has:

| Bytes | Field |
|-|-|
| 1 | 1 if the sighting deserves a second look, or else 0 |
| 1 | the verdict: 0 expected, 1 uncommon, 2 rare, 3 unrecorded, or 4 if there are too few checklists to tell |
| 2 | the chance |
| 4 | the number of outings, complete or not, that reported the species |

A **doubt list** has:

| Bytes | Field |
|-|-|
| 6 | the basis, of the search among other outings' earlier checklists |
| 2 | the number of doubtful birds, which is 0 if there are too few checklists to tell |
| | 2 bytes of species and 2 of chance for each of the first 30, least likely first. Ties go by species number. |
