#!/usr/bin/env -S python3 -B
"""Runs the built server with the demo's phone: real sockets, a kill, and its limits."""
import concurrent.futures
import datetime
import functools
import random

from harness import DEMO_SPECIES, KEY, REVIEW_KEY, demo, new_phone, run, running_server, server_command, stop, write_species_file

MARCH, JULY = datetime.date(2026, 3, 15), datetime.date(2026, 7, 15)
MACAW, WARBLER, QUETZAL, JUNCO = 5, 15, 16, 20


def on_slope(elevation, date=MARCH):
    return demo.visit(9.4 + 0.2 * elevation / 3400, -83.7, elevation, date)


def is_unavailable(request, *args, **options):
    try:
        request(*args, **options)
    except demo.Refused as refusal:
        assert str(refusal) == demo.REFUSALS[demo.UNAVAILABLE], refusal
        return True
    return False


def patiently(request, *args):
    """Tries up to five times while the server is unavailable."""
    for _ in range(4):
        try:
            return request(*args)
        except demo.Refused as refusal:
            assert str(refusal) == demo.REFUSALS[demo.UNAVAILABLE], refusal
    return request(*args)


def submit_all(here, checklists):
    """Each is an outing, an observer and a species list, in bytes. Several are kept under way at once."""
    phone, under_way = new_phone(), 0
    phone.socket.settimeout(30)
    for outing, observer, birds in checklists:
        phone.socket.send(phone.datagram(demo.submit_body(here, outing, 60, birds, observer=observer)))
        under_way += 1
        if under_way == (64 if len(birds) < 500 else 8):  # More could overflow the socket's buffer.
            assert phone.socket.recv(2048)[12] == demo.SAVED
            under_way -= 1
    assert all(phone.socket.recv(2048)[12] == demo.SAVED for _ in range(under_way))


def at_once(questions):
    with concurrent.futures.ThreadPoolExecutor(len(questions)) as pool:
        return list(pool.map(lambda ask: ask(), questions))


def check_mountain():
    phone = new_phone()

    def suggested(here, seen=()):
        return [species for species, _ in phone.suggest(here, 30, seen)[1]]

    def is_flagged(here, species):
        return phone.judge(here, species)[1][0]

    with running_server(DEMO_SPECIES, "mountain"):
        demo.fill(phone, demo.read_birds())
        before_kill = phone.suggest(on_slope(2200), 30, [])

    with running_server(DEMO_SPECIES, "mountain") as server:
        assert phone.suggest(on_slope(2200), 30, []) == before_kill
        assert QUETZAL in suggested(on_slope(2200))
        assert QUETZAL not in suggested(on_slope(2200), seen=[QUETZAL])
        assert not set(suggested(on_slope(300))) & set(suggested(on_slope(3000)))
        assert MACAW not in suggested(on_slope(300)) and phone.judge(on_slope(300), MACAW) is None
        assert is_flagged(on_slope(300), JUNCO) and not is_flagged(on_slope(3200), JUNCO)
        assert is_flagged(on_slope(2200, JULY), WARBLER) and not is_flagged(on_slope(2200), WARBLER)
        stop(server)


def check_bad_review_keys():
    for key in REVIEW_KEY[:15], KEY:
        ended = run(server_command(DEMO_SPECIES, "unused"), BIRDS_REVIEW_KEY=key)
        assert ended.returncode == 2 and "BIRDS_REVIEW_KEY" in ended.stderr, ended


def check_largest_requests():
    """Many phones at once send datagrams of 8,192 bytes, to a server that knows every species."""
    write_species_file("all.csv")
    here = on_slope(1500)

    def submit_and_ask(outing):
        phone = new_phone()
        phone.submit(here, outing, 1440, range(8, 8 * 8117, 8))
        return phone.suggest(here, 30, range(1, 8133))[1]

    with running_server("all.csv", "largest"):
        with concurrent.futures.ThreadPoolExecutor(8) as pool:
            for birds in pool.map(submit_and_ask, range(32)):
                assert [species for species, _ in birds] == list(range(8136, 8136 + 8 * 30, 8))
        assert new_phone().suggest(here, 1, [])[0] == (0, True, 32)


def check_largest_review():
    """A list of 8,192 bytes is checked, and a shared outing that has every species is reviewed."""
    write_species_file("all.csv")
    phone, reviewer, basis = new_phone(), new_phone(REVIEW_KEY), (0, True, 20)
    before, here = on_slope(1500), on_slope(1500, MARCH + datetime.timedelta(1))

    def unrecorded_from(first):
        return [(species, 0) for species in range(first, first + 30)]

    with running_server("all.csv", "review"):
        for outing in range(20):
            phone.submit(before, outing, 60, [1])
        for observer, first in enumerate(range(1, 65536, 8000)):
            phone.submit(here, 99, 60, range(first, min(first + 8000, 65536)), observer=observer)
        assert phone.check(here, 99, range(1, 8126)) == (basis, 8124, unrecorded_from(2))
        assert reviewer.next_to_review(before, 19) == (here, 99, (basis, 65534, unrecorded_from(2)), 65535)
        assert reviewer.rule(99, 2, "rejected") and reviewer.rule(99, 3, "accepted")

    with running_server("all.csv", "review"):
        assert reviewer.next_to_review(before, 19) == (here, 99, (basis, 65532, unrecorded_from(4)), 65534)


def check_full_memory():
    """Once memory is full, a right guess at a sensitive bird or its place is refused like a wrong one."""
    write_species_file("marked.csv", sensitive=[MACAW, JUNCO])
    phone, nest, crowded = new_phone(), on_slope(300), on_slope(3000)

    with running_server("marked.csv", "full", STET_MEMORY="64M"):
        phone.submit(nest, 1, 60, [QUETZAL, MACAW])
        phone.submit(nest, 2, 60, [MACAW], complete=False)
        assert any(is_unavailable(phone.submit, crowded, outing, 60, range(1, 8000)) for outing in range(3, 5000))
        assert phone.suggest(nest, 30, [])[1] == [(QUETZAL, 9091)]

    # At the very limit, room comes and goes with the server's buffers. This is well past it.
    with running_server("marked.csv", "full", STET_MEMORY="54M"):
        for guess in [], [JUNCO], [MACAW]:
            assert is_unavailable(phone.submit, nest, 1, 60, [QUETZAL, *guess]), guess
        for elevation in 400, 300:
            assert is_unavailable(phone.submit, on_slope(elevation), 2, 60, [MACAW], complete=False), elevation
        assert is_unavailable(new_phone(REVIEW_KEY).rule, 1, QUETZAL, "rejected")


def check_crowded_spot():
    """In 512 MB, several phones are answered at once among 50,000 checklists, and a reviewer among 100,000."""
    write_species_file("all.csv")
    here, next_day = (demo.visit(9.5, -83.7, 1500, MARCH + datetime.timedelta(days)) for days in (0, 1))
    forty, certain = demo.species_list(range(1, 41)), [(1, 10000), (2, 10000), (3, 10000)]

    def suggest():
        return new_phone().suggest(here, 3, [])

    with running_server("all.csv", "spot", STET_MEMORY="512M"):
        submit_all(here, ((outing, 1, forty) for outing in range(1, 50_001)))
        for phones in 2, 4:
            assert at_once([suggest] * phones) == [((0, True, 50_000), certain)] * phones

        submit_all(here, ((outing, 1, forty) for outing in range(50_001, 100_001)))
        new_phone().submit(next_day, 200_000, 60, [1, 50])
        doubt_list = (0, True, 100_000), 1, [(50, 0)]
        assert new_phone(REVIEW_KEY).next_to_review(here, 100_000) == (next_day, 200_000, doubt_list, 2)
        assert suggest() == ((0, True, 100_001), certain)


def check_memory_of_questions():
    """Whatever the checklists are like, 8 questions of any kind fit in what README.md says that they need."""
    write_species_file("all.csv")
    here, next_day = on_slope(1500), on_slope(1500, MARCH + datetime.timedelta(1))
    questions = [
        (KEY, demo.suggest_body(here, 30)),
        (KEY, demo.judge_body(here, 1)),
        (KEY, demo.check_body(next_day, 0, demo.species_list([1]))),
        (REVIEW_KEY, demo.next_body(here, 2**64 - 1)),
    ]

    def ask_once(key, body):
        phone = new_phone(key)
        phone.socket.settimeout(60)
        phone.socket.send(phone.datagram(body))
        return phone.socket.recv(2048)[12:]

    for seed, most_birds in enumerate([3, 30, 100, 1000, 8000]):
        dice = random.Random(seed)
        birds, party = dice.randint(most_birds // 3, most_birds), dice.choice([1, 1, 2, 7])
        lists = [demo.species_list(dice.sample(range(1, birds + 60), birds)) for _ in range(20)]
        outings = [dice.getrandbits(63) for _ in range((4 << 20) // (200 + 4 * birds) // party)]

        # Half of this is for the questions, at 4 MB each.
        with running_server("all.csv", f"shape-{seed}", STET_MEMORY="64M"):
            submit_all(here, ((outing, observer, dice.choice(lists)) for outing in outings for observer in range(party)))
            new_phone().submit(next_day, 0, 60, [1])
            alone = [ask_once(*question) for question in questions]
            statuses = [reply[0] for reply in alone]
            assert statuses == [demo.SUGGESTIONS, demo.JUDGMENT, demo.DOUBTS, demo.TO_REVIEW], (birds, party, alone)
            together = at_once([functools.partial(ask_once, *question) for question in questions * 2])
            assert together == alone * 2, (birds, party, [reply[0] for reply in together])


def check_question_too_large():
    """A question that doesn't fit in memory is refused, and doesn't just go unanswered."""
    write_species_file("all.csv")
    phone, crowded = new_phone(), on_slope(3000)

    with running_server("all.csv", "crowded", STET_MEMORY="32M"):
        birds = demo.species_list(range(1, 101))
        submit_all(crowded, ((outing, 1, birds) for outing in range(50_000)))
        assert is_unavailable(phone.suggest, crowded, 30, [])
        assert phone.suggest(on_slope(300), 30, []) == ((4, False, 0), [])

        # A reviewer gets past the crowded spot as README.md says.
        phone.submit(on_slope(300, JULY), 200_000, 60, [QUETZAL])
        phone.submit(on_slope(3000, MARCH + datetime.timedelta(1)), 200_001, 60, [QUETZAL])
        reviewer = new_phone(REVIEW_KEY)
        assert is_unavailable(reviewer.next_to_review, crowded, 50_000)
        assert reviewer.next_to_review(on_slope(3000, MARCH + datetime.timedelta(2)), 0)[0] == on_slope(300, JULY)


def check_overload():
    """However slow questions pile up, checklists are saved, and the backlog is gone in seconds."""
    write_species_file("all.csv")
    phone, crowded, quiet = new_phone(), on_slope(3000), on_slope(300)

    def slow_question():
        here = on_slope(random.randrange(2900, 3100))
        return phone.datagram(random.choice([demo.suggest_body(here, 1), demo.judge_body(here, 1)]))

    replayed = [slow_question()] * 500  # Sending these takes no key.
    distinct = [slow_question() for _ in range(500)]

    with running_server("all.csv", "overloaded", STET_MEMORY="1G"):
        for outing in range(400):
            phone.submit(crowded, outing, 60, range(1, 8000))
        for burst, count, chance in (replayed, 1, 9091), (distinct, 2, 9524):
            with new_phone().socket as sender:
                for datagram in burst:
                    sender.send(datagram)
            phone.submit(quiet, 1000 + count, 60, [QUETZAL])
            assert patiently(phone.suggest, quiet, 30, []) == ((4, False, count), [(QUETZAL, chance)])


check_mountain()
check_bad_review_keys()
check_largest_requests()
check_largest_review()
check_full_memory()
check_crowded_spot()
check_memory_of_questions()
check_question_too_large()
check_overload()
