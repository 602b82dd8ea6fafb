# Paste Without Losing Letters

An old router's console drops characters when you paste into it, and `no vlan 100` can arrive as `no vlan 10`. This relay sits between you and the console, and types your paste for you. The console and you both dial in to it over TCP.

- It presses Enter only when the router has echoed the whole line exactly. It erases and retypes a damaged line, and learns how fast the router can take keys.
- It stops at the router's first error, and sends nothing more until you say so.
- It picks log messages out of the echo, turns pages, and answers the questions that your paste has answers for.
- It gives you an account of every line.

Its rules for choosing keys are [proved](#what-is-proved), and its reading of the router's output is [only tested](#what-is-only-tested). It hasn't been tried on real hardware. An echo can't show every fault, so read the [limits](#limits) before you rely on it.

## Run a paste

Run these commands in bash, from the top of this repository. First build the relay and a demo router, and start them both. The demo router drops fast keys, prints log messages at random, and rejects any line whose first word is `bad`.

    stet build
    stet build demo/router.stet --dev -o tmp/router
    CONSOLE_TOKENS=edge:demo-token-for-edge ENGINEER_TOKENS=ann:demo-token-for-ann \
      tmp/main --engineers 127.0.0.1:7000 --consoles 127.0.0.1:7001 --profiles profiles.json &
    relay=$!
    sleep 1
    CONSOLE_TOKEN=demo-token-for-edge tmp/router --relay 127.0.0.1:7001 &
    sleep 1

Next, connect as an engineer and paste three lines. You would normally type these commands into a client such as `nc 127.0.0.1 7000`. Here bash sends them, and `show_until` prints what you're told, up to the line that begins with its argument.

    exec 3<>/dev/tcp/127.0.0.1/7000
    show_until() { while read -r news <&3; do echo "$news"; [[ $news == "$1"* ]] && break; done; }
    printf '%s\n' '/attach edge demo-token-for-ann' \
      /paste 'interface Serial0' 'bad address' 'no shutdown' /end >&3
    show_until stopped

The paste stops at its second line. The log messages and retypes vary, but you're told something like this:

    pasting 3 lines
    retyping line 1: a character was dropped, in "R1#it"
    line 1 ok: interface Serial0
    out    ^
    error % Invalid input detected at '^' marker.
    line 2 failed: bad address
    stopped at line 2: the router said "% Invalid input detected at '^' marker."

Replace that line, let the paste finish, and ask for the account. Then stop the relay, which ends the demo router too.

    echo '/fix 2 ip address dhcp' >&3
    show_until done
    echo /report >&3
    show_until 'account total'
    kill $relay

The account lists what happened, in order:

    account line 1 ok after 1 retype: interface Serial0
    account line 2 failed: bad address
    account stopped at line 2: the router said "% Invalid input detected at '^' marker."
    account line 2 ok: ip address dhcp
    account line 3 ok: no shutdown
    account total: 3 ok, 0 failed, 0 unconfirmed, 0 not entered

## The engineer's commands

| Command | What it does |
|-|-|
| `/attach CONSOLE TOKEN` | Signs in. It has to come first. |
| `/paste`, lines, `/end` | Types the lines, once they have all arrived. `/abort` in place of `/end` discards them. A line may be [an answer](#answering-the-routers-questions). |
| `/pause` | Stops the paste where it is. |
| `/resume` | Goes on with the first line that hasn't been entered. It's refused if the last Enter may have been lost. |
| `/resume N` | Goes on from line N, to repeat or skip lines. |
| `/fix N TEXT` | Replaces line N, and goes on from there. |
| `/answer TEXT`, `/answer` | Answers the question that stopped the paste, if it's still waiting, and goes on. |
| `/abort` | Gives the paste up, and erases any half-typed line, unless a confirm might read those keys. |
| `/type TEXT` | Types a line and Enter **without checking its echo**, as for a password. It's refused while the router may be holding part of a line. |
| `/key K` | Presses one key: a character, `space` or `ctrl-c`. |
| `/erase` | Erases whatever is typed at the prompt. |
| `/status`, `/report`, `/quit` | Shows the state and pace, lists the account, or leaves. |

The first word of each line that you're sent says what it is. `log`, `out` and `error` are the router's lines, and `screen` is its unfinished row, such as a prompt. In the account, a line is `ok`, `failed`, `not entered`, or `unconfirmed` if Enter was sent and neither a prompt nor an error followed.

### While a command runs

A *confirm*, such as `Proceed with reload? [confirm]`, takes any key for its answer. So from any Enter, yours included, the relay sends no redraw or erase key of its own until the router shows a prompt, a banner or a question that reads a line. If none comes, the paste stops after `prompt_timeout_ms`. If that's because the prompt was missed, as in a redial, check that no confirm is waiting, and ask for a prompt with `/erase` or `/key ctrl-c`. A pager gets one space. If that's lost, the paste stops in the same way, and `/resume` sends another.

### When part of a line may have run

If a key is garbled into Enter, the router runs what came before it. The relay can't prevent that, but it stops, and both your news and the account say so:

    stopped before line 1: the router may have run "no vlan 1"

Check what that did. `/resume` types the whole line afresh. In a banner, the part stays as a line of its own, so you may want to [paste the banner again](#when-a-log-message-stops-a-banner).

### Answering the router's questions

Put each answer below the line that asks, as `/when WORDS => TEXT`. The demo router asks both of these:

    reload in 10
    /when Save? => no
    /when Proceed with reload =>
    vlan 10

WORDS runs to the first ` =>`. TEXT is the rest, less one leading space, and may be empty. A question takes its own line's first unused answer whose WORDS it contains exactly. Answers are numbered as lines, but count in no total, and `/resume N` and `/fix N` can't name one. An answer with no line above, no ` =>` or blank WORDS has the whole paste refused.

- Where a question reads a line, TEXT is paced, checked, retyped and entered as a line is. If the question goes away meanwhile, the paste stops. A password has no echo, so it still needs `/type`.
- A confirm reads one key, and gets TEXT's one character, or Enter if TEXT is empty. A longer TEXT stops the paste. **A confirm's key acts before it can be checked.** If it's garbled, the router reads the wrong key. If it's lost, it isn't repeated, and the paste stops.
- If no answer fits, you're told `stopped at line N: the router asks "ROW"`. Go on with `/answer`.
- Unused answers survive `/pause` and `/resume`. They lapse at the next prompt, an error or a lost console, and when you type by hand, name a line or abort. A line that's entered again has them all afresh.

Each answer that's given is told, and kept in the account, as `answered "ROW" with "TEXT"`. One that never was is listed as `not used`.

### Pasting a question mark

At a prompt, IOS takes `?` as a call for help, unless Ctrl-V comes just before it. So the relay presses Ctrl-V before each of the profile's `quoted` characters, in a pasted line, a line from `/fix`, and an answer to a question that reads a line. Write them plainly. Ctrl-V keeps to the pace, doesn't count toward a line's 1,024 characters, and isn't in the lines and answers of your news or the account. If a line or an answer ends in such a character, its Enter waits for `echo_timeout_ms`, in case the Ctrl-V was lost and help is coming.

A banner's own lines, a confirm, `/type` and `/key` get no Ctrl-V, so `/key ?` asks for help. If a paste stops just after a Ctrl-V, the router takes the next key as text. `/resume`, `/fix` and `/abort` clear that, except that `/resume` and `/fix` don't after a redial that shows nothing. Give `/erase` first in that case, and before any `/key`.

### When a log message stops a banner

A banner's lines have no prompt, so a log message among them can leave the relay unsure of what the router holds. To go on, end the banner by hand and paste it again. If its delimiter is `^`, and `banner motd ^` is line 7, send these one at a time, waiting for `sent` after the first two:

    /erase
    /type ^
    /resume 7

The new banner replaces the unfinished one. If `screen` shows a prompt after the `/erase`, the banner has already ended, so leave out the `/type`.

## Consoles and profiles

A console opens a raw TCP connection, with no Telnet negotiation, and sends `console TOKEN` and a line feed. After that, it passes bytes to and from the router's serial port. Both token variables hold `name:token` pairs, separated by commas. Any engineer may attach to any console. Nothing is encrypted, so use a management network or a tunnel.

The profiles file lists kinds of router. [profiles.json](profiles.json) is a start for Cisco IOS, and hasn't been tried on real hardware. Its log messages may begin with a date and time or an uptime, with a sequence number before that, or with neither. Turn off the router's line wrapping (`terminal width 0`), or a long line stops the paste.

| Field | Default | Meaning |
|-|-|-|
| `consoles` | | The consoles that use this profile. |
| `prompts`, `logs`, `errors` | | Formats of prompts, log messages and errors. |
| `pagers` | none | Formats of paging prompts, which get one space each time they're shown. |
| `questions`, `confirms` | none | Formats of questions that read a line, and of those that read one key. A row that fits both is a confirm. They're answered only between a pasted line's Enter and the next prompt, outside a banner. |
| `text_openers` | none | Formats of lines that announce input with no prompt, as for a banner. |
| `quoted` | empty | A string of the characters that the router takes as text only after [Ctrl-V](#pasting-a-question-mark). It's `?` in profiles.json. The relay won't start if one isn't printable ASCII. |
| `erase` | `backspace` | The erase key: `backspace`, `delete` or `ctrl_u`. |
| `can_redraw` | `false` | Whether Ctrl-R shows the line again. It's needed if the router doesn't end a log message's line. |
| `min_gap_ms`, `first_gap_ms`, `max_gap_ms` | 1, 20, 250 | The time between keys. It at least doubles after damage, and shrinks after whole lines. A line that is given up after its six tries leaves no mark on it. |
| `settle_ms` | 50 | How long a prompt, a question or an exact echo has to stay as it is. |
| `echo_timeout_ms` | 1000 | How long a silence shows that a key was lost, or stops the paste at a question with no answer, and how long help may take to begin. |
| `prompt_timeout_ms` | 20000 | How long to wait for a prompt, while no line is printed. |

A format is exact text with placeholders: `{any}` for anything or nothing, `{word}` for a run with no space, `{letters}`, `{digits}`, `{spaces}`, and `{month}` for a capital and two more letters. Write `{{` for a brace. It has to fit to the end of the line, the prompt or the question.

## What is proved

The relay keeps a *picture* of the row that the router's cursor is on, with log messages taken out. The proofs are about the keys that it chooses from that picture, and they hold for any output and timing. They don't show that the picture is right, which is [only tested](#what-is-only-tested). These are the main results:

- **Enter is pressed for a pasted line only when the picture is exactly the prompt and that whole line,** and the router has then been silent for `settle_ms`. The same goes for an answer to a question that reads a line.
- **Once an error is recognized, no key is chosen until you say so,** by a paste, `/resume`, `/fix`, `/abort`, `/type`, `/key` or `/erase`.
- **Damage is reported, and the pace is slowed, only when the picture is wrong** and the relay has seen no way for a log message to explain it.
- **Lines go in order.** A paste begins at its first line, and each line's Enter moves it on to the next command. Otherwise it moves only to a line that you name, and `/fix` changes just that line.
- **A confirm that is in the picture gets no key** but its answer and those of `/key`, `/type` and `/erase`.

The rest add detail:

- **Enter.** It isn't pressed while the picture is *in doubt*, as it is when a log message could have begun at two places among the last keys. After a last `quoted` character outside a banner, it comes at least `echo_timeout_ms` after the relay noted the echo. The only other Enters are that of `/type` and a confirm's empty answer. Every Enter begins a wait that none of your commands ends, and in which only `/erase` brings a redraw or an erase key.
- **Where lines go.** A line is typed at a prompt that fits the profile, or with none once the router has printed one of the `text_openers`. No line is typed while the one before awaits its verdict. A line that begins with `/when ` is never typed as a command, and no other is typed as an answer.
- **Answers.** One is chosen only while its own line awaits its verdict, outside a banner, for a question that fits the profile and has ended the picture for `settle_ms`. It's that line's first unused answer whose WORDS are in the question, and it's given at most once each time the line is entered. A confirm's answer is just its character or Enter, and is pressed only while that confirm is in the picture. A line's questions get no answer after an error, a lost console, `/type`, `/key`, `/erase`, `/fix`, `/resume N` or a new paste.
- **Ctrl-V.** Outside a banner, a `quoted` character of a line or an answer is pressed only straight after its own Ctrl-V, and no other key of that try follows a Ctrl-V. A running paste presses Ctrl-V at no other time, and never for a confirm.
- **Going on.** Only `/resume`, `/fix` and `/answer` set a stopped paste going. The first two do so if the console is connected, nothing is being typed, the line exists, and neither it nor its new text is an answer. But a plain `/resume` is refused while the relay thinks that the last Enter may have been lost, as it does when the console is lost before the router's reply.
- **Log messages.** Blaming the router takes a silence of `echo_timeout_ms`, unless the picture was already wrong before a message. An echo that had no wrong key where a message began has none when its line ends, and plain text that goes on with the echo is joined to it exactly. That leaves out a line that holds an error or could be all echo. It also leaves out one that is too long to search, which puts the picture in doubt, and takes over 400 bytes with over 30 places where a message could begin, or a row of over 2 KB. The relay finds exactly the places in a line where a log or error format fits.
- **Timing.** Keys are chosen at least the current gap apart. Time counts as silence only up to when the relay last looked for output and found none.
- **The pace.** If a line stops the paste as damaged, leaving it by `/fix`, `/abort` or `/resume N` at another line puts the pace back to what it was before that line. A damaged answer is also left by any `/resume N`, and by a plain `/resume` once it has lapsed. No other command changes the pace, and nor does a refused one.
- **The account.** Each pasted line's Enter, each answer and each stop adds one entry, in order and with the right line number. A line awaits its verdict from its Enter until it's `ok` or `failed`, unless the console is lost or you type, paste, resume, fix or abort. It's `failed` if, and only if, an error is recognized meanwhile. It's `ok` only after some output has followed its last key, with no error so far.
- **Who can type.** An engineer is attached only under the name that her token gave. A connection that has left or been replaced changes nothing, and is given no keys. A console is sent nothing but the keys that were chosen for it.

## What is only tested

The largest gap is the reading of the router's output. Tests alone check that the relay draws its picture rightly, and recognizes an error, a question, the prompt that follows a line, or the end of a banner. So it's only partly proved that a log message is never taken for a dropped key, since the relay has to see every way that one could spoil the echo. These are only tested too:

- **Getting the job done.** Pastes finish, lines are erased, banners get through, an answer that fits is given, a pager gets just one space, and the pace is learned.
- **Judging an echo.** The echo is this try's and not a late one, the relay notes the right moment for it, and a picture stays in doubt until the row is shown again.
- **Waiting.** The wait after an Enter lasts until the right output or a lost Enter's timeout, even through a redial. A command after a banner waits for its prompt, and the router has finished with a line by the time it's `ok`. The limits below name exceptions to both.
- **Noticing trouble.** The relay sees that part of a line may have run, or that an Enter was lost when you type by hand, and remembers a lost Enter after a redial. It refuses `/type` for keys that were erased or came from `/key`, and puts the pace back after a sixth try that couldn't be checked.
- **Ctrl-V.** `/type` and `/key` get none, your news and the account show none, and one whose character never came is cleared. A paste with no `quoted` character is sent the same keys whatever that field holds.
- **The code around the rules.** It reads your commands and the profile's formats, signs a console in, and acts on a lost console, `/pause` and `/abort`. It sends each chosen key once, though that can lag while it reads output, and sends a console no goodbye. It stores, counts and words the account.

The tests generate routers that drop, garble and double keys, read one as Enter, stall, ask questions, give help, and print log messages at any byte. They also generate sessions with stops, fixes, skips and lost consoles, and compare the account with what the router ran. Two scripts have the built relay paste into a real shell, and time it on the largest inputs. Run `stet prove` for the proofs, and `stet test --scripts` for the tests.

## Limits

The costliest come first. An echo is the only evidence there is, so most of the first two groups can't be seen at all.

### A wrong line or answer may be entered, with no warning

Damage can hide:

- The router may take a key without echoing it, while a second fault hides the gap. An example is a doubled last key whose second echo is lost.
- Output may stall for `settle_ms` just where the row looks like a prompt, a question or an exact echo. Raise that setting for such a link.
- An earlier try's echo passes for this try's if it's later than half of `prompt_timeout_ms`, or if the router stalls again, for longer than it did before.
- If the Ctrl-V before a line's last `?` is lost, and the router echoes the `?` and then stalls for longer than `echo_timeout_ms` before its help, the line is entered without it.
- A key that is read as Enter goes unnoticed if the relay has begun to erase the line, or has lost the console, before the router shows it. In a banner, a log message just after it hides it too. Outside a banner, a first key that is read as Enter enters a blank line, or takes a question's default.

Keys that were already there can be entered with your line:

- Someone else's keys, or a stray character, are missed if they could be the first bytes of a log message that follows directly, as digits could be of a sequence number.
- A lost Enter is missed if output in no declared format comes just then and looks like the reply. `/type` would then add to that line. So would the next pasted line, in a banner or if that output ends in a bare prompt.
- `/type` isn't refused for keys that followed unended output in no declared format, which looks like a request for a password. Nor is it after an `/erase` that was lost at a console that has just connected, or after the lost Enter of a `/type` whose echo is still on its way.
- Half of a banner's line that looks like a prompt, such as `##`, is missed if it's still there after a redial and its erasure is lost.
- After a lost Enter, `/abort` erases nothing. The line stays at the prompt for whoever next presses Enter at the router, so give `/erase`.

Without `can_redraw`, a log message can also hide these:

- It can hide a doubled key, whose other echo runs into the message's end.
- It can hide keys that could be part of it, if five erasures in a row are lost just when those are all that's left.
- It can make a banner's doubled first key look like a redraw, if part of that key's erasure is lost too.
- If its line isn't ended, it can swallow the echo of a damaged Ctrl-V, or of an erase key that one made text.

An answer can go to the wrong place:

- If a question times out while its answer's last key is on its way, that key reaches whatever comes next.
- If only a log message separates a line of output from a question that doesn't begin with a capital or `%`, the two are taken for one question. An answer's WORDS may then be found in that line.
- A log message whose line isn't ended until another comes can swallow part of a question. An answer whose WORDS were there is passed over for the next that fits.

Indenting has two traps:

- An indented ` /when` line isn't an answer, so it's entered as a command.
- An indented ` /end` does end the paste, even in a banner. The lines before it are typed, and those after it are read as your commands.

### A confirm may read a key that you didn't mean

- Its own key may be garbled, as from `n` to `y`. The account still says `n`.
- It may read a key that is already on its way, as when part of a line or an answer has run, or the router doubles an Enter.
- It may read a redraw, if part of a line prints some output and then takes over `echo_timeout_ms` to ask. That looks like a message in no declared format.
- It may read an erase key, if a command leaves its line on the row for `prompt_timeout_ms` before it asks, with no output but log messages. That's taken for a lost Enter.
- It may read a second space, if a pager is shown again while the first is on its way, after three or more log messages or after other output. That looks like a page.
- It may read the next line's first key, if a banner's last line takes over `echo_timeout_ms` to ask. The same can happen after two `/type`s in a row, if the first one's prompt is that late.

### The account or your news may be wrong

- A command is `ok` too soon if its output looks like a prompt and then pauses, as the `*>` of `show ip bgp` or a copy's slow row of `#` can. So can a whole line such as `<reply>` with a log message and a pause just after it, and the same goes for output that looks like a question. The next line may then be typed, and the command's error is put down to it.
- A banner's last line is `ok` if its error takes over `echo_timeout_ms` to come. A blank line after it is entered by then, and is the one called `failed`.
- A blank line whose Enter was lost is `ok` if the prompt happens to be redrawn just then.
- A line that ran is `failed`, and the paste stops, if log messages seem to hold an error. An old message in `show logging` may have an error's words, or one that ends in `%` may be joined to the next.
- If part of a line brings a question in no declared format, the paste stops, but only says that the echo couldn't be checked. Part of an answer is usually told as a question that went away.
- `/status` counts the lines that you skipped with `/resume N` as entered. The account has them right.

### The paste stops, and `/resume` alone won't restart it

- If the prompt after a banner takes over `echo_timeout_ms`, the next line is begun too soon, and the paste stops with "couldn't be erased". Give `/erase`, and then `/resume`.
- If the console is lost just after a Ctrl-V and shows nothing when it's back, `/resume` and `/fix` don't clear that Ctrl-V, and stop with "there's no prompt". Give `/erase` first.
- If a redial that shows nothing leaves half a line with an error's words in it, such as `description Bad mask on the`, each `/resume` takes them for an error. Give `/erase` first.
- Without `can_redraw`, a log message in a line's echo and another during its erasure can stop the paste with "couldn't be erased", though the router holds nothing. `/erase` doesn't help, and `/type` is refused. Give `/key ctrl-c` for a new prompt.
- Lost erase keys don't slow the pace. If the router drops them for coming too fast, the paste stops with "couldn't be erased", and `/resume` sends them just as fast. A larger `min_gap_ms` avoids that.
- A prompt can't be used if another of the profile's formats fits its beginning, as `{word}#` does that of `{word}# `. The paste stops with "couldn't be erased". Give such routers separate profiles.

### You may be held up needlessly

- The paste stops with "the router may have run", though nothing ran, if a Ctrl-V is garbled and the help that follows is paged.
- It stops in the same way if a blank line follows a log message in a line's echo, or just after its last key's echo.
- `show logging` with no pager stops the paste with "there's no prompt" if it lasts for `prompt_timeout_ms`, since log messages don't count as a command's output.
- If a router prints a line in no declared format straight after a prompt, and keeps printing more, the paste neither goes on nor stops.
- The echo of a `/type` is taken for an error if it has an error's words, as in `show logging | include %Error`. The line is cut short, isn't entered, and stays at the prompt, and the last paste's account may gain that error. Give `/erase`, and paste the line instead.
