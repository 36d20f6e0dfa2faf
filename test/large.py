#!/usr/bin/env python3
# Runs the built program on a file far larger than any parish's, and reads the calendar back with a
# strict reader that shares no code with it.
import datetime
import os
import re
import subprocess

WEEKDAYS = ["Mon", "Tue", "Wed", "Thu", "Fri", "Sat", "Sun"]
SERVICE_COUNT = 1400
FEAST_COUNT = 300
YEAR = [datetime.date(2028, 1, 1) + datetime.timedelta(days) for days in range(366)]


def service_name(number):
    # The padding moves the fold across every byte of the wide characters.
    return f"{number} " + "x" * (number % 7) + "Bríd, 聖; 🕯\\n" * (number % 11 + 1)


def write_calendar(start, more_lines=(), exit_code=0):
    lines = ["parish Large | id large.example | zone Asia/Tokyo", "rank Feast | moves"]
    for number in range(SERVICE_COUNT):
        lines.append(f"service {service_name(number)} | every {WEEKDAYS[number % 7]} | {start}")
    for number in range(FEAST_COUNT):
        lines.append(f"observance Feast {number} | on 1 Jan | rank Feast")
    with open("parish.txt", "w", encoding="utf-8") as file:
        file.write("\n".join(lines + list(more_lines)))
    command = [os.environ["PROGRAM"], "parish.txt", "2028", "--out", "site"]
    run = subprocess.run(command, stderr=subprocess.PIPE, encoding="utf-8")
    assert run.returncode == exit_code, run.stderr
    return run.stderr


def unescape(value):
    assert re.fullmatch(r"(?:[^\\;,]|\\[\\;,n])*", value), value
    return re.sub(r"\\(.)", lambda match: "\n" if match[1] == "n" else match[1], value)


def read_calendar():
    """Returns each event's name and start, by its identifier."""
    with open("site/2028.ics", "rb") as file:
        *physical_lines, after_last = file.read().split(b"\r\n")
    assert after_last == b""
    lines = []
    for raw in physical_lines:
        assert len(raw) <= 75 and b"\n" not in raw and b"\r" not in raw, raw
        line = raw.decode("utf-8")  # This fails if a fold split a character.
        if line.startswith(" "):
            lines[-1] += line[1:]
        else:
            lines.append(line)

    assert lines[0] == "BEGIN:VCALENDAR" and lines[-1] == "END:VCALENDAR"
    events, properties = {}, {}
    for line in lines:
        name, value = line.split(":", 1)
        if line == "BEGIN:VEVENT":
            properties = {}
        elif line == "END:VEVENT":
            assert properties["UID"] not in events
            start = properties.get("DTSTART") or properties["DTSTART;VALUE=DATE"]
            events[properties["UID"]] = (unescape(properties["SUMMARY"]), start)
        else:
            properties[name] = value
    return events


def expected_events(utc_time):
    feasts = [(f"Feast {number}", f"{YEAR[number]:%Y%m%d}") for number in range(FEAST_COUNT)]
    services = [
        (service_name(number), f"{day:%Y%m%d}T{utc_time}Z")
        for day in YEAR
        for number in range(day.weekday(), SERVICE_COUNT, 7)
    ]
    return sorted(feasts + services)


# Tokyo is nine hours ahead of UTC all year.
write_calendar("10:00")
before = read_calendar()
assert sorted(before.values()) == expected_events("010000")

write_calendar("18:30")
after = read_calendar()
assert sorted(after.values()) == expected_events("093000")
for uid, (name, start) in before.items():
    assert (after[uid][0], after[uid][1][:8]) == (name, start[:8])

# Each even service is cancelled for the whole year by one line. Each odd one has a line for every
# day that it's held, which moves it to the last day of the year.
amendments = []
for number in range(SERVICE_COUNT):
    name = service_name(number)
    if number % 2 == 0:
        amendments.append(f"cancel {name} | in 1 Jan 2028 to 31 Dec 2028")
    else:
        days = [day for day in YEAR if day.weekday() == number % 7]
        amendments += [f"change {name} | on {day:%d %b %Y} | to 31 Dec 2028" for day in days]


def amended(name, start):
    if name.startswith("Feast"):
        return (name, start)
    if int(name.split()[0]) % 2 == 0:
        return (f"Cancelled: {name}", start)
    return (name, "20281231T093000Z")


write_calendar("18:30", amendments)
assert read_calendar() == {uid: amended(*event) for uid, event in after.items()}

# Every feast has a line, which keeps them in the opposite order. Next year's lines all ask for one
# day, and aren't this year's mistakes.
transfers = []
for number in range(FEAST_COUNT):
    day = YEAR[-1 - number]
    transfers.append(f"transfer Feast {number} | on 1 Jan 2028 | to {day:%d %b %Y}")
    transfers.append(f"transfer Feast {number} | on 1 Jan 2029 | to 1 Jun 2029")


def transferred(name, start):
    if name.startswith("Feast"):
        return (name, f"{YEAR[-1 - int(name.split()[1])]:%Y%m%d}")
    return (name, start)


write_calendar("18:30", transfers)
assert read_calendar() == {uid: transferred(*event) for uid, event in after.items()}


def namesakes(counted_from):
    return [
        f"observance Feast {number} | on 31 Dec {counted_from} + {number + 1} | rank Feast"
        for number in range(FEAST_COUNT)
    ]


# Every feast has a namesake in a later year, which only shares its identifier if it's counted from
# this one.
write_calendar("18:30", namesakes(2029))
assert read_calendar() == after
assert write_calendar("18:30", namesakes(2028), exit_code=1).count("| id second") == FEAST_COUNT
