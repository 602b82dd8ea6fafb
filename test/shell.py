#!/usr/bin/env python3
"""Pastes into a real bash on a real terminal, over a line that loses keys and adds log messages.

The other tests share their author's idea of how a console echoes and erases. This one doesn't.
"""
import fcntl, json, os, pty, random, select, socket, struct, subprocess, termios, threading

port = int(os.environ["PORT"])
token = "a-long-enough-token-for-"
profile = {
    "consoles": ["box"],
    "prompts": ["box# "],
    "logs": ["[{spaces}{digits}.{digits}] {any}"],
    "errors": ["bash: {any}"],
    "quoted": "?",
    "erase": "delete",
    "first_gap_ms": 1,
    "max_gap_ms": 4,
    "settle_ms": 20,
}


def play_console():
    console = socket.create_connection(("127.0.0.1", port + 1))
    console.sendall(f"console {token}box\n".encode())
    dice = random.Random(1)
    while True:
        ready, _, _ = select.select([console, terminal], [], [])
        if terminal in ready:
            console.sendall(os.read(terminal, 4096))
        if console in ready:
            keys = console.recv(4096)
            if not keys:
                return
            for key in keys:
                if dice.random() < 0.02:
                    console.sendall(b"[   12.345678] eth0: link up\r\n")
                if key == ord("\r") or dice.random() > 0.01:
                    os.write(terminal, bytes([key]))


def ask(commands, last):
    engineer.write(commands)
    engineer.flush()
    news = []
    while not news or not news[-1].startswith(last):
        news.append(engineer.readline())
        assert news[-1] and (last == "stopped" or not news[-1].startswith("stopped")), news
    return news


with open("profiles.json", "w") as file:
    json.dump([profile], file)

with open("inputrc", "w") as file:
    file.write('"?": possible-completions\n')  # As at a router, it's text only after Ctrl-V.

shell, terminal = pty.fork()
if shell == 0:
    fcntl.ioctl(0, termios.TIOCSWINSZ, struct.pack("HHHH", 24, 200, 0, 0))
    settings = {"PS1": "box# ", "TERM": "vt100", "HISTFILE": "", "PATH": os.environ["PATH"]}
    os.execvpe("bash", ["bash", "--norc"], {**settings, "INPUTRC": "inputrc"})

relay = subprocess.Popen(
    [os.environ["PROGRAM"], "--engineers", f"127.0.0.1:{port}",
     "--consoles", f"127.0.0.1:{port + 1}", "--profiles", "profiles.json"],
    env={**os.environ, "CONSOLE_TOKENS": f"box:{token}box", "ENGINEER_TOKENS": f"ann:{token}ann"},
    stdout=subprocess.PIPE,
)
try:
    relay.stdout.readline()
    relay.stdout.readline()
    threading.Thread(target=play_console, daemon=True).start()
    engineer = socket.create_connection(("127.0.0.1", port), timeout=60).makefile("rw")
    ask(f"/attach box {token}ann\n", "screen box# ")

    lines = [f"echo vlan {number}00 >> ran" for number in range(25)]
    news = ask("\n".join(["/paste", *lines, "no-such-command", "echo late >> ran", "/end\n"]), "stopped")
    assert news[-1].startswith('stopped at line 26: the router said "bash: no-such-command'), news
    assert any(line.startswith("retyping") for line in news), news
    assert any(line.startswith("log [") for line in news), news
    assert open("ran").read() == "".join(f"vlan {number}00\n" for number in range(25))

    ask("/resume\n", "done: 26 ok, 1 failed")
    assert open("ran").read().endswith("late\n")

    lines = [f"echo '?why {number}??' >> asked" for number in range(10)]
    ask("\n".join(["/paste", *lines, "/end\n"]), "done: 10 ok")
    assert open("asked").read() == "".join(f"?why {number}??\n" for number in range(10))
finally:
    relay.terminate()
    relay.wait()
    os.kill(shell, 9)
