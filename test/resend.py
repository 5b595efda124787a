#!/usr/bin/env -S python3 -B
"""Runs the demo phone's submit against the built server, when it can't tell what was saved."""
import itertools
import re
import select
import signal
import socket
import subprocess

from harness import DEMO_SPECIES, PORT, demo, phone_command, run_phone, running, running_server

HERE = ["9.5", "-83.7", "1500", "2026-03-15"]
WALK = ["submit", *HERE, "14", "16", "--minutes", "60"]


def advised_outing(code, errors):
    advice = re.search(r"again with --outing (\d+)$", errors)
    assert code == 1 and advice, (code, errors)
    return advice[1]


def judgment():
    return run_phone("judge", *HERE, "14").stdout.splitlines()[0]


def check_paused_server():
    with running_server(DEMO_SPECIES, "paused") as server:
        server.send_signal(signal.SIGSTOP)
        ended = run_phone(*WALK)
        outing = advised_outing(ended.returncode, ended.stderr)
        server.send_signal(signal.SIGCONT)
        assert run_phone(*WALK, "--outing", outing).stdout == f"saved as outing {outing}\n"
        assert judgment().endswith("90.9%, reported on 1 outings")

        assert run_phone(*WALK, "--revision", "1").returncode != 0
        assert judgment().endswith("90.9%, reported on 1 outings")


def udp_socket():
    relay = socket.socket(socket.AF_INET, socket.SOCK_DGRAM)
    relay.bind(("127.0.0.1", 0))
    relay.settimeout(30)
    return relay


def phone_through(relay, arguments):
    return running(phone_command(arguments, relay.getsockname()[1]), stderr=subprocess.PIPE)


def send_through_relay(arguments, is_delivered, ending):
    """The phone is never told that its checklist was saved. Returns the outing that it advises."""
    with udp_socket() as relay, phone_through(relay, arguments) as phone:
        request, sender = relay.recvfrom(8192)
        if is_delivered:
            relay.sendto(request, ("127.0.0.1", PORT))
            assert relay.recv(8192)[12] == demo.SAVED
        if ending == "status 130":
            relay.sendto(b"BRA1" + request[4:12] + bytes([demo.UNAVAILABLE]), sender)
        elif ending == "Ctrl-C":
            phone.send_signal(signal.SIGINT)
        else:
            relay.close()  # The phone's next try finds nothing listening.
        errors = phone.communicate(timeout=60)[1]
        return advised_outing(phone.returncode, errors)


def check_every_ending():
    """However a submit ends, and whether or not it was saved, following the advice adds one outing."""
    endings = ["status 130", "Ctrl-C", "server gone"]
    with running_server(DEMO_SPECIES, "endings"):
        for walks, (ending, is_delivered) in enumerate(itertools.product(endings, [True, False]), 1):
            outing = send_through_relay(WALK, is_delivered, ending)
            again = [*WALK, "--outing", outing]
            assert send_through_relay(again, is_delivered, ending) == outing
            assert run_phone(*again).stdout == f"saved as outing {outing}\n"
            assert judgment().endswith(f"reported on {walks} outings"), (ending, is_delivered)


def check_corrections():
    """A correction is sent only if it names its outing, which may be 0."""
    with running_server(DEMO_SPECIES, "corrections"):
        for revision in "1", "65535":
            with udp_socket() as relay:
                correction = [*WALK, "--revision", revision]
                with phone_through(relay, correction) as phone:
                    assert "--outing" in phone.communicate(timeout=60)[1] and phone.returncode != 0
                assert not select.select([relay], [], [], 0)[0]
            assert run_phone(*correction, "--outing", "0").stdout == "saved as outing 0\n"
        assert judgment().endswith("reported on 1 outings")


# If this was started in the background, the phones would otherwise inherit an ignored Ctrl-C.
signal.signal(signal.SIGINT, signal.default_int_handler)

check_every_ending()
check_corrections()
check_paused_server()
