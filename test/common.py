"""Writes the tables and the files of reads that the scripts give to $PROGRAM."""
import datetime, functools, os

PROGRAM = os.environ["PROGRAM"]
HEADER = "tag,gantry,time,arrived\n"
DAY = 86_400


@functools.cache
def stamp(seconds):
    return datetime.datetime.fromtimestamp(seconds, datetime.timezone.utc).isoformat()[:19] + "Z"


def seconds_in(text):
    return int(datetime.datetime.fromisoformat(text.replace("Z", "+00:00")).timestamp())


def write_reads(path, reads):
    """Each read is a tag, a gantry, and its time and arrival in seconds."""
    with open(path, "w") as out:
        out.write(HEADER)
        out.writelines(f"{tag},{gantry},{stamp(time)},{stamp(arrived)}\n"
                       for tag, gantry, time, arrived in reads)


def write_table(path, links):
    """Each link is two gantries, and its shortest and longest times in seconds."""
    with open(path, "w") as out:
        out.write("from,to,shortest,longest\n")
        out.writelines(f"{start},{end},{shortest}s,{longest}s\n"
                       for start, end, shortest, longest in links)


def ring_road(gantries, shortest, longest):
    return [(f"G{n}", f"G{(n + 1) % gantries}", shortest, longest) for n in range(gantries)]
