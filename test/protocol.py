#!/usr/bin/env python3
# A client that's written from PROTOCOL.md and shares no code with the server. It also sends junk,
# and crowds one block with copies. The test runner sets PROGRAM and PORT.
import hashlib, hmac, os, random, socket, struct, subprocess

ADDRESS = ("127.0.0.1", int(os.environ["PORT"]))
STATIONS = [f"station-{n:02}".ljust(32, "x") for n in range(40)]
rng = random.Random(1)
sock = socket.socket(socket.AF_INET, socket.SOCK_DGRAM)
sock.settimeout(30)


def key_of(name):
    return f"the-secret-key-of-{name}"


def tag(name, data):
    return hmac.digest(key_of(name).encode(), data, "sha256")


def ask(name, body):
    request = b"GFQ1" + bytes([len(name)]) + name.encode() + rng.randbytes(8) + body
    request += tag(name, request)
    sock.sendto(request, ADDRESS)
    reply = sock.recv(2000)
    assert reply[:4] == b"GFR1" and len(reply) <= len(request)
    assert reply[-32:] == tag(name, reply[:-32] + hashlib.sha256(request).digest())
    return reply[4:-32]


def query(body):
    return ask("studio", body.ljust(1025, b"\0"))


def crc64(data):
    crc = 2**64 - 1
    for byte in data:
        crc ^= byte
        for _ in range(8):
            crc = (crc >> 1) ^ (0xC96C5795D7870F42 if crc & 1 else 0)
    return crc ^ (2**64 - 1)


def frame_of(block, payload):
    return payload + struct.pack(">Q", crc64(struct.pack(">IH", 7, block) + payload))


def forward(name, block, broadcast, frame):
    header = struct.pack(">cIHIH", b"F", 7, block, broadcast, len(frame))
    return ask(name, header + frame + b"\xff" * len(frame))


def check_protocol():
    bulletin = rng.randbytes(600)
    announcement = struct.pack(">IH", 600, 512) + hashlib.sha256(bulletin).digest()
    assert ask("studio", b"A\0\0\0\7" + announcement) == b"d"

    # Each station fills its share of block 0 with noise, and a good copy still gets in.
    for broadcast in range(1, 9):
        for name in STATIONS:
            assert forward(name, 0, broadcast, rng.randbytes(520)) == b"f\2"
    assert forward(STATIONS[0], 0, 1, rng.randbytes(520)) == b"f\6"
    assert forward(STATIONS[0], 0, 0, rng.randbytes(520)) == b"f\7"
    assert query(b"C\0\0\0\7\0\0\0\0") == struct.pack(">cIBIIQ", b"c", 0, 2, 1, 2, 0)
    assert forward(STATIONS[0], 0, 9, frame_of(0, bulletin[:512])) == b"f\1"
    assert query(b"R\0\0\0\7\0\0") == b"r\0\1"
    assert query(b"G\0\0\0\7\0\0") == b"x\10"

    # A stranger's junk gets no reply, which `ask` would notice. A caller's junk gets one.
    for _ in range(500):
        sock.sendto(rng.choice([b"", b"GFQ1", b"GFQ1\6studio"]) + rng.randbytes(rng.randrange(1300)), ADDRESS)
        junk = rng.choice([b"", b"A", b"F", b"R", b"S", b"G", b"C", b"Q", b"M", b"W"]) + rng.randbytes(rng.randrange(50))
        assert ask(STATIONS[1], junk)[:1] == b"x"

    assert forward(STATIONS[1], 1, 1, frame_of(1, bulletin[512:])) == b"f\4"
    assert query(b"S\0\0\0\7") == b"s" + announcement + struct.pack(">BII", 2, 0, 2)
    assert query(b"G\0\0\0\7\0\0")[1:] + query(b"G\0\0\0\7\0\1")[1:] == bulletin

    page = query(b"T\x20" + STATIONS[1].encode())
    rows = list(struct.iter_unpack(">B32sQQQ", page[1:]))
    assert page[:1] == b"t" and [row[1].decode() for row in rows] == STATIONS[2:18]
    assert all(row[2:4] == (8, 8 * 4160) and 0.48 < row[4] / row[3] < 0.52 for row in rows)

    for name in [b"\x20" + name.encode() for name in STATIONS]:
        assert ask("studio", b"Q" + name) == b"m" + struct.pack(">BQ", 0, 0)
        assert ask("studio", b"M" + name + struct.pack(">BQ", 1, 0)) == b"m" + struct.pack(">BQ", 1, 1)
        assert ask("studio", b"M" + name + struct.pack(">BQ", 0, 0)) == b"m" + struct.pack(">BQ", 1, 1)
    assert query(b"U\0") == b"u" + b"".join(b"\x20" + name.encode() for name in STATIONS[:16])
    assert ask("studio", b"Q\6studio") == b"x\13"

    # The first station's number 0 went to its muting, and 1 is good only once.
    name = b"\x20" + STATIONS[0].encode()
    for serial, done, after in [(0, 0, 1), (2, 0, 1), (1, 1, 2), (1, 1, 2), (0, 1, 2), (2**64 - 1, 0, 2)]:
        assert ask("studio", b"W" + name + struct.pack(">Q", serial)) == b"w" + struct.pack(">BQ", done, after)
    assert ask("studio", b"Q" + name) == b"m" + struct.pack(">BQ", 0, 2)
    assert query(b"T\0")[2:34].decode() == STATIONS[1]

    assert ask("studio", b"D\0\0\0\7") == b"d"
    assert query(b"S\0\0\0\7") == b"x\11"


with open("keys", "w") as keys:
    keys.write(f"broadcaster studio {key_of('studio')}\n")
    keys.writelines(f"station {name} {key_of(name)}\n" for name in STATIONS)

options = ["--listen", "%s:%d" % ADDRESS, "--keys", "keys", "--data", "data"]
server = subprocess.Popen([os.environ["PROGRAM"], "serve", *options], stdout=subprocess.PIPE)
try:
    assert server.stdout.readline().startswith(b"listening")
    check_protocol()
finally:
    server.terminate()
assert server.wait(30) == 0
