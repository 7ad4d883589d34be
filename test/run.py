#!/usr/bin/env python3
"""Runs the built server on real sockets, with large word lists, the largest inputs and many clients.

PROGRAM is the server's path, and PORT is a free port. WORDS sets the size of each of the four lists.
"""
import itertools
import os
import random
import shutil
import socket
import subprocess
import time
from concurrent.futures import ThreadPoolExecutor
from pathlib import Path

PORT = int(os.environ["PORT"])
WORDS = int(os.environ.get("WORDS", 25_000))
TOKEN = "0123456789abcdef"
SAMPLE = Path(__file__).resolve().parent.parent / "sample"

# All the checks share one data folder, whose entries are numbered in the order of their saves.
entry_numbers = itertools.count(1)


class Client:
    """Reads replies as RFC 2229 tells a client to."""

    def __init__(self):
        self.socket = socket.create_connection(("127.0.0.1", PORT), timeout=120)
        self.input = self.socket.makefile("rb")
        assert self.line().startswith("220 ")

    def line(self):
        line = self.input.readline().decode()
        assert line.endswith("\r\n") and len(line) <= 1024, line
        return line[:-2]

    def ask(self, *lines):
        """Returns the last status line, and the lines of each text."""
        self.socket.sendall("".join(line + "\r\n" for line in lines).encode())
        texts = []
        while (status := self.line()).startswith("1"):
            if not status.startswith("150 "):
                lines = iter(self.line, ".")
                texts.append([line[1:] if line.startswith("..") else line for line in lines])
        return status, texts

    def enter(self, word, text):
        assert self.ask("XENTRY cusco")[0].startswith("380 ")
        stuffed = ["." + line if line.startswith(".") else line for line in text]
        return self.ask(f"word: {word}", "class: noun", "source: Ana", "", *stuffed, ".")

    def save(self):
        """Saves the last entry, and returns its number."""
        number = next(entry_numbers)
        assert self.ask("XSAVE")[0] == f"281 saved as entry {number}"
        return number


def timed(label, work):
    start = time.monotonic()
    result = work()
    print(f"{label}: {time.monotonic() - start:.3f} s")
    return result


def write_lexicon():
    """Adds lists of made-up words to the sample, and returns those words."""
    shutil.copytree(SAMPLE, "lexicon")
    rng = random.Random(1)
    consonants = "p t t' ch k kh k' q qh q' s h m n ñ l ll r w y".split()
    syllables = [c + v + end for c in consonants for v in "aaiueo" for end in ["", "", "", "n", "s"]]
    words = []
    for number in range(4):
        made = ["".join(rng.choices(syllables, k=rng.randint(2, 4))) for _ in range(WORDS)]
        entries = "".join(f"word: {word}\nclass: noun\n\nmeaning of {word}\n.\n" for word in made)
        description = "title: Made up\nregion: Nowhere\nsource: A generator\n.\n"
        Path(f"lexicon/lists/large-{number}.txt").write_text(description + entries, "utf-8")
        words += made
    return words


def start():
    command = [os.environ["PROGRAM"], "--listen", f"127.0.0.1:{PORT}", "--lexicon", "lexicon"]
    environment = {**os.environ, "EDITORS": f"ana:{TOKEN}"}
    server = subprocess.Popen(command, env=environment, stdout=subprocess.PIPE)
    assert server.stdout.readline().startswith(b"listening")
    return server


def look_up_inflected(words):
    client = Client()
    for word in words:
        status, texts = client.ask(f"DEFINE * {word}chaykikunamantapas")
        assert status == "250 ok" and any(text[0] == word for text in texts), word


def check_reading(words):
    batches = [words[at * 10 : at * 10 + 10] for at in range(100)]
    with ThreadPoolExecutor(100) as pool:
        timed("1,000 lookups by 100 clients", lambda: list(pool.map(look_up_inflected, batches)))

    client = Client()
    for word in ["c" * 200, "cu" * 100, "qana" * 50, "ñ" * 100]:
        timed(f"DEFINE {word[:4]}...", lambda: client.ask(f"DEFINE * {word}"))
        timed(f"DEFINE ! {word[:4]}...", lambda: client.ask(f"DEFINE ! {word}"))

    # A word with a suffix is never the best match that there could be, so every list is searched.
    word = words[-1] + "kuna"
    status, texts = timed("DEFINE !", lambda: client.ask(f"DEFINE ! {word}"))
    assert status == "250 ok" and any(text[0] == words[-1] for text in texts)
    assert client.ask(f"DEFINE ! {word}" + "\u00ad" * 3_000) == (status, texts)

    status, [matches] = timed("widest prefix", lambda: client.ask("MATCH * prefix k"))
    assert status.startswith("250 ok, but cut") and len(matches) > 8_000
    assert client.ask("x" * 5_000_000)[0] == "500 line too long"

    # A client that this project didn't write.
    if shutil.which("curl") and " dict " in subprocess.check_output(["curl", "-V"], text=True):
        for path, line in [
            ("d:t'antakuna:cusco", "Match: t'anta-kuna"),
            ("d:t’anta:cusco", "pan; bread"),
            ("d:thanta", "viejo, gastado; worn out"),
            ("d:ñan:cusco", "camino; road"),
            ("d:%C3%B1an:cusco", "camino; road"),
            ("d:wasi%20:cusco", "casa; house"),
            ("m:ñ:cusco:prefix", 'cusco "ñan"'),
        ]:
            url = f"dict://127.0.0.1:{PORT}/{path}".encode()
            answer = subprocess.check_output(["curl", "-s", "--noproxy", "*", url]).decode()
            assert line in answer.splitlines(), (path, answer)


def check_meanings(words):
    client = Client()
    sample = words[:: len(words) // 300]

    def ask_all(command):
        for word in sample:
            status, [found] = client.ask(command.format(word))
            assert status == "250 ok" and any(line.endswith(f' "{word}"') for line in found), word

    # Every made-up entry has the words "meaning of", which mustn't slow these down.
    for command in ["MATCH * root {}", 'MATCH * meaning "meaning of {}"', "MATCH * synonym {}"]:
        timed(f"{len(sample)} of {command}", lambda: ask_all(command))

    status, [matches] = timed("widest meaning", lambda: client.ask("MATCH * meaning of"))
    assert status.startswith("250 ok, but cut") and len(matches) == 8_000
    status, texts = timed("widest XFIND", lambda: client.ask("XFIND * meaning of"))
    assert status.startswith("250 ok, but cut") and len(texts) == 400
    assert client.ask('XFIND * meaning "' + "of " * 66 + 'of"')[0] == "552 no match"


def save_largest_entry(word, text):
    editor = Client()
    assert editor.ask(f"XEDIT {TOKEN}")[0] == "230 editor mode"

    # One letter, with many spellings, is the start of the most words.
    status, [preview] = timed("widest preview", lambda: editor.enter("c", ["a letter"]))
    assert status == "250 ok" and preview
    assert editor.enter(word, text[:-1] + ["word: a", "class: b"])[0].startswith("580 line 71: ")
    editor.socket.sendall(b"XENTRY \xe1ncash\r\n" + b"QUIT\r\n" * 1_000_000 + b".\r\n")
    assert [editor.line()[:3], editor.line()[:3]] == ["380", "501"]

    assert editor.enter(word, text)[0].startswith("280 ")
    editor.save()


def check_most_meanings():
    """Saves more of the largest entries than XFIND gives, and each shares a full line of meanings."""
    editor = Client()
    assert editor.ask(f"XEDIT {TOKEN}")[0] == "230 editor mode"
    meanings = [chr(0x4E00 + at) for at in range(500)]
    for _ in range(101):
        editor.enter("zy", [",".join(meanings)] + ["x" * 1_000] * 63)
        editor.save()

    status, texts = timed("largest XFIND", lambda: Client().ask("XFIND * synonym zykuna"))
    assert status.startswith("250 ok, but cut") and len(texts) == 100
    reasons = [f"Meaning: {meaning}" for meaning in meanings] + ['Shared with: cusco "zy"'] * 101
    assert all(text[-len(reasons) :] == reasons for text in texts)

    editor.enter("zx", [" ".join(meanings)])
    editor.save()
    longest = " ".join(meanings[200:250])
    assert Client().ask(f'MATCH * meaning "{longest}"') == ("250 ok", [['cusco "zx"']])


def check_punctuation(words):
    """Sends as many marks as a word may have, with and without an entry that has them all."""
    client = Client()
    word = words[-1] + "kuna"
    room = 200 - len(word.encode())
    for before in [0, room // 2, room]:
        pasted = "(" * before + word + "." * (room - before)
        for command in ["DEFINE *", "DEFINE !", "MATCH * root", "XFIND * synonym"]:
            answer = timed(f"{command}, {before} marks first", lambda: client.ask(f"{command} {pasted}"))
            assert answer[0] == "250 ok" and answer == client.ask(f"{command} {word}")

    editor = Client()
    assert editor.ask(f"XEDIT {TOKEN}")[0] == "230 editor mode"
    marked = "(" * 98 + "wasi" + "." * 98
    status, [preview] = timed("preview of the most marks", lambda: editor.enter(marked, ["a cry"]))
    assert status == "250 ok" and 'cusco "wasi" "casa; house"' in preview
    number = editor.save()
    answer = timed("the most marks", lambda: client.ask(f"MATCH cusco spelling {marked}"))
    assert answer == ("250 ok", [[f'cusco "{marked}"', 'cusco "wasi"']])

    # With one mark fewer at each end, the word matches nearly every way to trim that headword.
    for word in ["wasi", marked[1:-1]]:
        assert timed("a trimmed headword", lambda: client.ask(f"MATCH cusco spelling {word}")) == answer
        status, texts = timed("its definition", lambda: client.ask(f"DEFINE cusco {word}"))
        assert status == "250 ok" and texts[0][0] == marked
        assert texts[0][-3:] == [f"Added entry: {number}", "Match: wasi", "  wasi: the headword"]
    status, [preview] = timed("its preview", lambda: editor.enter(marked[1:-1], ["a cry"]))
    assert status == "250 ok" and f'cusco "{marked}" "a cry"' in preview


def main():
    words = write_lexicon()
    word, text = "z" * 200, [".", "..", "." * 1_000, "", "ñ" * 1_000] + ["x" * 1_000] * 62
    server = timed("start", start)
    try:
        check_reading(words)
        check_meanings(words)
        save_largest_entry(word, text)
        server.kill()
        server.wait()

        server = start()
        _, [definition] = Client().ask(f"DEFINE cusco {word}")
        assert definition[: len(text) + 3] == [word, *text, "", "Source: Ana"]
        check_most_meanings()
        check_punctuation(words)
        server.terminate()
        assert server.wait(30) == 0
    finally:
        server.kill()


main()
