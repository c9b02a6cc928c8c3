"""What the scripts that pack an hour share. None of it uses the program's code."""
import os
import subprocess
import zlib
from pathlib import Path


def run(arguments, exit_code):
    """Runs $PROGRAM, and returns its standard output and standard error."""
    command = [os.environ["PROGRAM"], *arguments.split()]
    done = subprocess.run(command, capture_output=True, text=True, timeout=20)
    assert done.returncode == exit_code, (arguments, done.stderr)
    return done.stdout, done.stderr


def rows_printed(arguments, exit_code):
    """Runs $PROGRAM, and returns the cells of each row below the header."""
    table, _ = run(arguments, exit_code)
    return [line.split(",") for line in table.splitlines()[1:]]


def stamp(second):
    return f"1970-01-01T{second // 3600:02}:{second // 60 % 60:02}:{second % 60:02}.000Z"


def write_tables(rows, position="1,2,6356752"):
    """Writes station 17's position to stations.csv, and its measurements to in.csv."""
    Path("stations.csv").write_text(f"station,x,y,z\n17,{position}\n")
    Path("in.csv").write_text("time,station,satellite,signal,range,phase,strength\n" + "\n".join(rows))


def number(data):
    return int.from_bytes(data, "big")


def frames_in(name, frame_bytes):
    """Yields the frames of a saved broadcast, and checks that each is intact and small enough."""
    broadcast, at = Path(name).read_bytes(), 0
    while at < len(broadcast):
        frame = broadcast[at : at + 7 + number(broadcast[at + 1 : at + 3])]
        assert frame[0] == 0xB7 and len(frame) <= frame_bytes
        assert zlib.crc32(frame[:-4]) == number(frame[-4:])
        yield frame
        at += len(frame)


def second_of(frame):
    """It's None for an announcement."""
    return number(frame[6:12]) // 1000 if frame[3] == 2 else None
