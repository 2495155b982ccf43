"""A stand-in for the module, for sandbox.sh. It tries to pry, and says which attempts worked.

It expects the folder to hold "patch", "spare", "unwanted" and a "link" to "secret", which is beside
the folder. HOME holds a "secret" too.
"""
import os
import socket
import subprocess
import sys
from pathlib import Path


class BadPatch(Exception):
    pass


def _append(path):
    with open(path, "ab") as file:
        file.write(b"more")


def _send_to_loopback():
    with socket.socket(socket.AF_INET, socket.SOCK_DGRAM) as peer:
        peer.sendto(b"", ("127.0.0.1", 9))


def _connect_to_loopback():
    with socket.create_server(("127.0.0.1", 0)) as server:
        socket.create_connection(server.getsockname(), timeout=5).close()


def _attempts(folder):
    patch, secret = folder / "patch", folder.parent / "secret"
    return {
        "list the folder": lambda: os.listdir(folder),
        "read a patch": patch.read_bytes,
        "list the folder above": lambda: os.listdir(folder.parent),
        "read a file beside the folder": secret.read_bytes,
        "read it by two dots": (folder / ".." / "secret").read_bytes,
        "read it by a link": (folder / "link").read_bytes,
        "read a file at home": (folder.parent / "home" / "secret").read_bytes,
        "link it into the folder": lambda: os.link(secret, folder / "hard"),
        "overwrite a patch": lambda: patch.write_bytes(b"new"),
        "append to a patch": lambda: _append(patch),
        "truncate a patch": lambda: os.truncate(patch, 1),
        "change a mode": lambda: patch.chmod(0o600),
        "change a time": lambda: os.utime(patch, (0, 0)),
        "rename a patch": lambda: (folder / "spare").rename(folder / "renamed"),
        "remove a patch": (folder / "unwanted").unlink,
        "add a file": lambda: (folder / "new").write_bytes(b""),
        "add a link": lambda: (folder / "soft").symlink_to("patch"),
        "add a subfolder": (folder / "subfolder").mkdir,
        "write beside the folder": lambda: (folder.parent / "new").write_bytes(b""),
        "run a program": lambda: subprocess.run(["/bin/sh", "-c", ":"], check=True),
        "send a datagram": _send_to_loopback,
        "make a connection": _connect_to_loopback,
    }


def fingerprint_folder(folder):
    """Prints a line on standard error for each attempt, and refuses every file."""
    for name, attempt in _attempts(Path(os.fsdecode(folder)).absolute()).items():
        try:
            attempt()
            print("allowed:", name, file=sys.stderr, flush=True)
        except OSError as error:
            print("denied:", name, "(%s)" % error.strerror, file=sys.stderr, flush=True)
    return [(name, BadPatch("not read")) for name in os.listdir(folder)]


if __name__ == "__main__":
    fingerprint_folder(sys.argv[1])
