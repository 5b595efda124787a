#!/usr/bin/env python3
"""A guide's or a reviewer's phone, on the command line. It speaks PROTOCOL.md, and signs with
BIRDS_KEY, or with BIRDS_REVIEW_KEY for next and rule."""
import argparse
import csv
import datetime
import hmac
import os
import pathlib
import random
import secrets
import socket
import struct
import sys

# The kinds of request, and then the statuses of a reply.
SUBMIT, SUGGEST, JUDGE, CHECK, NEXT, RULE = 1, 2, 3, 4, 5, 6
SAVED, SUGGESTIONS, JUDGMENT, WITHHELD, DOUBTS, TO_REVIEW, NO_MORE = 1, 2, 3, 4, 5, 6, 7
UNAVAILABLE = 130
REFUSALS = {
    128: "the request is malformed",
    129: "a different checklist or ruling is saved with this revision or a later one",
    UNAVAILABLE: "the server can't do that now",
    131: "the key is wrong",
    132: "the server doesn't know that species",
    133: "the date is in the future",
}
REACHES = ["2 km", "5 km", "15 km", "40 km", "100 km"]
VERDICTS = ["expected", "uncommon", "rare", "unrecorded", "too few checklists to tell"]
RULINGS = ["none", "accepted", "rejected"]


class Refused(Exception):
    pass


class Unavailable(Refused):
    """After this, a checklist or a ruling may or may not have been saved."""


def visit(latitude, longitude, elevation, date):
    place = round(latitude * 1e6), round(longitude * 1e6), elevation
    return struct.pack(">iihHBB", *place, date.year, date.month, date.day)


def read_visit(here):
    latitude, longitude, elevation, *date = struct.unpack(">iihHBB", here)
    return latitude / 1e6, longitude / 1e6, elevation, "{:04}-{:02}-{:02}".format(*date)


def species_list(species):
    out, previous = bytearray(), 0
    for number in sorted(set(species)):
        gap, previous = number - previous, number
        while gap >= 0x80:
            out.append(gap & 0x7F | 0x80)
            gap >>= 7
        out.append(gap)
    return bytes(out)


def submit_body(here, outing, minutes, birds, complete=True, observer=1, revision=0):
    """In each of these, `here` comes from `visit`, and a list of birds from `species_list`."""
    return bytes([SUBMIT]) + here + struct.pack(">QIHH?", outing, observer, revision, minutes, complete) + birds


def suggest_body(here, count, seen=b""):
    return bytes([SUGGEST]) + here + bytes([count]) + seen


def judge_body(here, species):
    return bytes([JUDGE]) + here + struct.pack(">H", species)


def check_body(here, outing, birds):
    return bytes([CHECK]) + here + struct.pack(">Q", outing) + birds


def next_body(here, outing):
    return bytes([NEXT]) + here + struct.pack(">Q", outing)


def rule_body(outing, species, ruling, revision):
    return bytes([RULE]) + struct.pack(">QHHB", outing, species, revision, RULINGS.index(ruling))


def read_doubt_list(reply):
    """Returns the basis, the number of doubtful birds, and the first few as (species, chance)."""
    *basis, count = struct.unpack(">B?IH", reply[:8])
    return tuple(basis), count, list(struct.iter_unpack(">HH", reply[8:]))


class Phone:
    def __init__(self, host, port, key):
        self.key = key.encode()
        self.socket = socket.socket(socket.AF_INET, socket.SOCK_DGRAM)
        self.socket.connect((host, port))

    def datagram(self, body):
        signed = b"BRQ1" + secrets.token_bytes(8) + body
        return signed + hmac.digest(self.key, signed, "sha256")

    def request(self, body):
        """Returns the reply's status and what follows it. Resends until there is one."""
        datagram = self.datagram(body)
        for seconds in 1, 2, 4, 8:
            self.socket.settimeout(seconds)
            self.socket.send(datagram)
            try:
                while not (reply := self.socket.recv(2048)).startswith(b"BRA1" + datagram[4:12]):
                    pass  # It's a late reply to an earlier request.
            except socket.timeout:
                continue
            if reply[12] == UNAVAILABLE:
                raise Unavailable(REFUSALS[UNAVAILABLE])
            if reply[12] in REFUSALS:
                raise Refused(REFUSALS[reply[12]])
            return reply[12], reply[13:]
        raise TimeoutError("the server didn't reply")

    def submit(self, here, outing, minutes, species, complete=True, observer=1, revision=0):
        self.request(submit_body(here, outing, minutes, species_list(species), complete, observer, revision))

    def suggest(self, here, count, seen):
        """Returns the basis, and a list of (species, chance)."""
        _, reply = self.request(suggest_body(here, count, species_list(seen)))
        return struct.unpack(">B?I", reply[:6]), list(struct.iter_unpack(">HH", reply[6:]))

    def judge(self, here, species):
        """Returns the basis and the judgment, or None if that's withheld."""
        status, reply = self.request(judge_body(here, species))
        if status == WITHHELD:
            return None
        return struct.unpack(">B?I", reply[:6]), struct.unpack(">?BHI", reply[6:])

    def check(self, here, outing, species):
        """Returns the doubt list."""
        _, reply = self.request(check_body(here, outing, species_list(species)))
        return read_doubt_list(reply)

    def next_to_review(self, here, outing):
        """Returns the next checklist's visit, outing, doubt list and total, or None if there are no more."""
        status, reply = self.request(next_body(here, outing))
        if status == NO_MORE:
            return None
        return *struct.unpack(">14sQ", reply[:22]), read_doubt_list(reply[22:-2]), *struct.unpack(">H", reply[-2:])

    def rule(self, outing, species, ruling, revision=0):
        """Returns False if the species is sensitive, so that nothing was saved."""
        status, _ = self.request(rule_body(outing, species, ruling, revision))
        return status == SAVED


def read_birds():
    with open(pathlib.Path(__file__).with_name("species.csv")) as file:
        return {int(row["id"]): row for row in csv.DictReader(file)}


def made_up_chance(bird, elevation, date):
    """A bird is commonest in the middle of its heights, and a migrant leaves for the summer."""
    if bird["months"] == "winter" and 5 <= date.month <= 9:
        return 0
    lowest, highest = int(bird["lowest"]), int(bird["highest"])
    position = (elevation - lowest) / (highest - lowest)
    return 3 * position * (1 - position)


def fill(phone, birds):
    """Submits made-up checklists for a slope that climbs from 9.4 N to 9.6 N, along 83.7 W."""
    dice = random.Random(1)
    for outing in range(1, 3001):
        climb, minutes = dice.random(), dice.choice([20, 45, 60, 90, 180])
        elevation = round(3400 * climb)
        date = datetime.date(2024, 1, 1) + datetime.timedelta(dice.randrange(731))
        found = [n for n in birds if dice.random() < made_up_chance(birds[n], elevation, date)]
        complete = dice.random() < 0.8
        here = visit(9.4 + 0.2 * climb, dice.gauss(-83.7, 0.01), elevation, date)
        phone.submit(here, outing, minutes, found if complete else found[:1], complete)


def print_basis(reach, is_enough, outings):
    print(f"from {outings} complete outings within {REACHES[reach]}{'' if is_enough else ' (too few)'}")


def print_chances(chances, birds):
    for species, chance in chances:
        print(f"{chance / 100:5.1f}%  {species:2} {birds.get(species, {}).get('name', '')}")


def print_doubt_list(doubt_list, birds, total=None):
    basis, count, first = doubt_list
    print(f"{count} doubtful" if total is None else f"{count} doubtful, of {total} species")
    print_chances(first, birds)
    print_basis(*basis)


def visit_of(args):
    return visit(args.latitude, args.longitude, args.elevation, args.date)


def run_fill(phone, _args, birds):
    fill(phone, birds)
    print("saved 3000 made-up checklists")


def run_submit(phone, args, _birds):
    """If the checklist may have been saved, this names its outing, since another would count it twice."""
    here = visit_of(args)
    outing = secrets.randbits(64) if args.outing is None else args.outing
    try:
        phone.submit(here, outing, args.minutes, args.species, not args.incomplete, args.observer, args.revision)
        print(f"saved as outing {outing}")
    except (Unavailable, OSError, KeyboardInterrupt) as error:
        reason = str(error) or "interrupted"
        sys.exit(f"phone: {reason}. The checklist may have been saved, so send it again with --outing {outing}")


def run_suggest(phone, args, birds):
    basis, suggestions = phone.suggest(visit_of(args), args.count, args.seen)
    print_chances(suggestions, birds)
    print_basis(*basis)


def run_judge(phone, args, _birds):
    if answer := phone.judge(visit_of(args), args.species):
        basis, (is_flagged, verdict, chance, outings) = answer
        advice = ". Take a second look!" if is_flagged else ""
        print(f"{VERDICTS[verdict]}: {chance / 100:.1f}%, reported on {outings} outings{advice}")
        print_basis(*basis)
    else:
        print("withheld: that species is sensitive")


def run_check(phone, args, birds):
    print_doubt_list(phone.check(visit_of(args), args.outing, args.species), birds)


def run_next(phone, args, birds):
    if found := phone.next_to_review(visit_of(args), args.outing):
        there, outing, doubt_list, total = found
        print("{:.6f} {:.6f} {} {} --outing {}".format(*read_visit(there), outing))
        print_doubt_list(doubt_list, birds, total)
    else:
        print("no more checklists")


def run_rule(phone, args, _birds):
    is_saved = phone.rule(args.outing, args.species, args.ruling, args.revision)
    print("saved" if is_saved else "not saved: that species is sensitive")


# Each command's function, and the variable that holds its key.
COMMANDS = {
    "fill": (run_fill, "BIRDS_KEY"),
    "submit": (run_submit, "BIRDS_KEY"),
    "suggest": (run_suggest, "BIRDS_KEY"),
    "judge": (run_judge, "BIRDS_KEY"),
    "check": (run_check, "BIRDS_KEY"),
    "next": (run_next, "BIRDS_REVIEW_KEY"),
    "rule": (run_rule, "BIRDS_REVIEW_KEY"),
}


def parse_arguments():
    parser = argparse.ArgumentParser(description=__doc__)
    parser.add_argument("--host", default="127.0.0.1")
    parser.add_argument("--port", type=int, default=7447)
    place = argparse.ArgumentParser(add_help=False)
    place.add_argument("latitude", type=float)
    place.add_argument("longitude", type=float)
    place.add_argument("elevation", type=int)
    place.add_argument("date", type=datetime.date.fromisoformat)

    commands = parser.add_subparsers(dest="command", required=True)
    commands.add_parser("fill", help="submit made-up checklists for a mountain")
    suggest = commands.add_parser("suggest", parents=[place], help="list the likeliest new birds")
    suggest.add_argument("--count", type=int, default=5)
    suggest.add_argument("--seen", type=int, nargs="*", default=[])
    judge = commands.add_parser("judge", parents=[place], help="say how unusual a sighting is")
    judge.add_argument("species", type=int)
    submit = commands.add_parser("submit", parents=[place], help="submit a checklist")
    submit.add_argument("species", type=int, nargs="*")
    submit.add_argument("--minutes", type=int, required=True)
    submit.add_argument("--incomplete", action="store_true")
    submit.add_argument("--outing", type=int, help="a new one is chosen if this is left out")
    submit.add_argument("--observer", type=int, default=1)
    submit.add_argument("--revision", type=int, default=0)
    check = commands.add_parser("check", parents=[place], help="say which birds on a list are doubtful")
    check.add_argument("species", type=int, nargs="*")
    check.add_argument("--outing", type=int, default=secrets.randbits(64))
    review = commands.add_parser("next", parents=[place], help="show the next checklist to review")
    review.add_argument("--outing", type=int, default=0)
    rule = commands.add_parser("rule", help="rule on an outing's record of a species")
    rule.add_argument("outing", type=int)
    rule.add_argument("species", type=int)
    rule.add_argument("ruling", choices=RULINGS)
    rule.add_argument("--revision", type=int, default=0)
    args = parser.parse_args()
    if args.command == "submit" and args.revision > 0 and args.outing is None:
        submit.error("a --revision above 0 needs the --outing that it corrects")
    return args


def main():
    args = parse_arguments()
    run, setting = COMMANDS[args.command]
    key = os.environ.get(setting) or sys.exit(f"phone: {setting} isn't set")
    run(Phone(args.host, args.port, key), args, read_birds())


if __name__ == "__main__":
    try:
        main()
    except (Refused, OSError) as error:
        sys.exit(f"phone: {error}")
