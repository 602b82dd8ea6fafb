# Paste Without Losing Letters

A console relay that feeds long pastes to a fragile router at a learned pace, and checks each line's echo before it presses Enter. It picks log messages out of the echo, erases and retypes damaged lines, answers paging prompts and the questions that the paste has answers for, stops at errors, and gives the engineer an account of every line.

## Try it

    stet build
    stet build demo/router.stet --dev -o tmp/router

Start the relay, and a demo router that drops fast keys and logs in the middle of its echo:

    CONSOLE_TOKENS=edge:demo-token-for-edge ENGINEER_TOKENS=ann:demo-token-for-ann \
      tmp/main --engineers 127.0.0.1:7000 --consoles 127.0.0.1:7001 --profiles profiles.json &
    sleep 1
    CONSOLE_TOKEN=demo-token-for-edge tmp/router --relay 127.0.0.1:7001 &

Connect to port 7000 with a client such as `nc`, or with just bash:

    exec 3<>/dev/tcp/127.0.0.1/7000; cat <&3 & cat >&3

Then send this. The demo router rejects any line whose first word is `bad`.

    /attach edge demo-token-for-ann
    /paste
    interface Serial0
    bad address
    no shutdown
    /end

Among the log messages, you're told something like this:

    pasting 3 lines
    retyping line 1: a character was dropped, in "R1#it"
    line 1 ok: interface Serial0
    out    ^
    error % Invalid input detected at '^' marker.
    line 2 failed: bad address
    stopped at line 2: the router said "% Invalid input detected at '^' marker."

Go on with `/fix 2 ip address dhcp`, and see the account with `/report`.

## The engineer's commands

| Command | What it does |
|-|-|
| `/attach CONSOLE TOKEN` | Signs in. It has to come first. |
| `/paste`, lines, `/end` | Types the lines, once they have all arrived. `/abort` in place of `/end` discards them. A line may be [an answer](#answering-the-routers-questions). |
| `/pause` | Stops the paste where it is. |
| `/resume` | Goes on with the first line that hasn't been entered. It's refused if the last Enter may have been lost. |
| `/resume N` | Goes on from line N, to repeat or skip lines. |
| `/fix N TEXT` | Replaces line N, and goes on from there. |
| `/answer TEXT`, `/answer` | Answers the question that stopped the paste, if it's still waiting, and goes on. |
| `/abort` | Gives the paste up, and erases any half-typed line, unless a confirm might read those keys. |
| `/type TEXT` | Types a line and Enter **without checking its echo**, as for a password. It's refused while the router may be holding part of a line. |
| `/key K` | Presses one key: a character, `space` or `ctrl-c`. |
| `/erase` | Erases whatever is typed at the prompt. |
| `/status`, `/report`, `/quit` | Shows the state and pace, lists the account, or leaves. |

The first word of each reply says what it is. `log`, `out` and `error` are the router's lines, and `screen` is its unfinished row, such as a prompt. In the account, a line is `ok`, `failed`, `not entered`, or `unconfirmed` if Enter was sent and neither a prompt nor an error followed.

### While a command runs

A confirm takes any key for its answer. So from any Enter, yours included, the relay sends no redraw or erase key of its own until the router shows a prompt, a banner or a question that reads a line. If none comes, the paste stops after `prompt_timeout_ms`. If that's because the prompt was missed, as in a redial, check that no confirm is waiting, and ask for a prompt with `/erase` or `/key ctrl-c`. A pager gets one space. If that's lost, the paste stops in the same way, and `/resume` sends another.

### When part of a line may have run

If a key is garbled into Enter, the router runs what came before it. The relay can't prevent that, but it stops, and both your news and the account say so:

    stopped before line 1: the router may have run "no vlan 1"

Check what that did. `/resume` types the whole line afresh. In a banner, the part stays as a line of its own, so you may want to [paste the banner again](#when-a-log-message-stops-a-banner).

### Answering the router's questions

Put each answer below the line that asks, as `/when WORDS => TEXT`. The demo router asks both of these:

    reload in 10
    /when Save? => no
    /when Proceed with reload =>
    vlan 10

WORDS runs to the first ` =>`. TEXT is the rest, less one leading space, and may be empty. A question takes its own line's first unused answer whose WORDS it contains exactly. Answers are numbered as lines, but count in no total, and `/resume N` and `/fix N` can't name one. An answer with no line above, no ` =>` or blank WORDS has the whole paste refused.

- Where a question reads a line, TEXT is paced, checked, retyped and entered as a line is. If the question goes away meanwhile, the paste stops. A password has no echo, so it still needs `/type`.
- A confirm reads one key, and gets TEXT's one character, or Enter if TEXT is empty. A longer TEXT stops the paste. **A confirm's key acts before it can be checked.** If it's garbled, the router reads the wrong key. If it's lost, it isn't repeated, and the paste stops.
- If no answer fits, you're told `stopped at line N: the router asks "ROW"`. Go on with `/answer`.
- Unused answers survive `/pause` and `/resume`. They lapse at the next prompt, an error or a lost console, and when you type by hand, name a line or abort. A line that's entered again has them all afresh.

Each answer that's given is told, and kept in the account, as `answered "ROW" with "TEXT"`. One that never was is listed as `not used`.

### Pasting a question mark

At a prompt, IOS takes `?` as a call for help, unless Ctrl-V comes just before it. So the relay presses Ctrl-V before each of the profile's `quoted` characters, in a pasted line, a line from `/fix`, and an answer to a question that reads a line. Write them plainly. Ctrl-V keeps to the pace, doesn't count toward a line's 1,024 characters, and isn't in the lines and answers of your news or the account. If a line or an answer ends in such a character, its Enter waits for `echo_timeout_ms`, in case the Ctrl-V was lost and help is coming.

A banner's own lines, a confirm, `/type` and `/key` get no Ctrl-V, so `/key ?` asks for help. If a paste stops just after a Ctrl-V, the router takes the next key as text. `/resume`, `/fix` and `/abort` clear that, but give `/erase` before a `/key`.

### When a log message stops a banner

A banner's lines have no prompt, so a log message among them can leave the relay unsure of what the router holds. To go on, end the banner by hand and paste it again. If its delimiter is `^`, and `banner motd ^` is line 7, send these one at a time, waiting for `sent` after the first two:

    /erase
    /type ^
    /resume 7

The new banner replaces the unfinished one. If `screen` shows a prompt after the `/erase`, the banner has already ended, so leave out the `/type`.

## Consoles and profiles

A console opens a raw TCP connection, with no Telnet negotiation, and sends `console TOKEN` and a line feed. After that, it passes bytes to and from the router's serial port. Both token variables hold `name:token` pairs, separated by commas. Any engineer may attach to any console. Nothing is encrypted, so use a management network or a tunnel.

The profiles file lists kinds of router. [profiles.json](profiles.json) is a start for Cisco IOS, and hasn't been tried on real hardware. Its log messages may begin with a date and time or an uptime, with a sequence number before that, or with neither. Turn off the router's line wrapping (`terminal width 0`), or a long line stops the paste.

| Field | Default | Meaning |
|-|-|-|
| `consoles` | | The consoles that use this profile. |
| `prompts`, `logs`, `errors` | | Formats of prompts, log messages and errors. |
| `pagers` | none | Formats of paging prompts, which get one space each time they're shown. |
| `questions`, `confirms` | none | Formats of questions that read a line, and of those that read one key. A row that fits both is a confirm. They're answered only between a pasted line's Enter and the next prompt, outside a banner. |
| `text_openers` | none | Formats of lines that announce input with no prompt, as for a banner. |
| `quoted` | empty | A string of the characters that the router takes as text only after [Ctrl-V](#pasting-a-question-mark). It's `?` in profiles.json. The relay won't start if one isn't printable ASCII. |
| `erase` | `backspace` | The erase key: `backspace`, `delete` or `ctrl_u`. |
| `can_redraw` | `false` | Whether Ctrl-R shows the line again. It's needed if the router doesn't end a log message's line. |
| `min_gap_ms`, `first_gap_ms`, `max_gap_ms` | 1, 20, 250 | The time between keys. It at least doubles after damage, and shrinks after whole lines. A line that is given up after its six tries leaves no mark on it. |
| `settle_ms` | 50 | How long a prompt, a question or an exact echo has to stay as it is. |
| `echo_timeout_ms` | 1000 | How long a silence shows that a key was lost, or stops the paste at a question with no answer, and how long help may take to begin. |
| `prompt_timeout_ms` | 20000 | How long to wait for a prompt, while no line is printed. |

A format is exact text with placeholders: `{any}` for anything or nothing, `{word}` for a run with no space, `{letters}`, `{digits}`, `{spaces}`, and `{month}` for a capital and two more letters. Write `{{` for a brace. It has to fit to the end of the line, the prompt or the question.

## What's proved, and what's tested

The rules below are proved for any output and timing, except for the parts that are called only tested. [REVIEWS.md](REVIEWS.md) has the cases where a review found such a part to be wrong.

Two gaps apply to all of them:

- The proofs are about the relay's *picture* of the row that the router's cursor is on, with log messages taken out. Drawing that picture from the router's output is only tested. So is recognizing what it shows: an error, a question, the prompt that answers a line, or the end of a banner.
- The proofs are mostly about how keys are chosen. Reading the text of your commands, acting on a lost console, `/pause` or `/abort` at all, and sending each chosen key exactly once, are only tested.

**Enter**
- Enter is pressed for a pasted line only when all of it has been typed, the picture is exactly the prompt and that line, and the router has been silent for `settle_ms`. The same goes for an answer to a question that reads a line. That the echo is this try's, and not a late one from the try before, is only tested.
- If the line or answer ends in a `quoted` character, outside a banner, Enter comes at least `echo_timeout_ms` after the relay noted its echo. That it notes the right moment is only tested.
- A line is typed at a prompt that fits one of the profile's formats, or with no prompt once the router has printed one of the `text_openers`. It isn't proved that a command after a banner waits for its prompt.
- If a log message could have begun at two places among the last keys, the picture is marked as *in doubt*, and Enter isn't pressed while it is. That the mark stays until the row is shown again is only tested.
- Time counts as silence only up to when the relay last looked for output and found none.
- The only other Enters are that of `/type`, and a confirm's empty answer. `/erase`, `/key` and `/abort` bring none.

**Answers**
- A pasted answer is chosen only while its own line awaits a prompt, outside a banner. The question has to end the picture, fit one of the profile's formats, and have stayed for `settle_ms`. The answer is that line's first unused one whose WORDS are in the question. That an answer that fits is given at all is only tested.
- Once an answer's last key is sent, it isn't given again unless its line is entered again.
- A line's questions get no answer, even by `/answer`, after an error, a lost console, `/type`, `/key`, `/erase`, `/fix`, `/resume N` or a new paste.
- A line that begins with `/when `, with no space before it, is never typed as a command. No other line of the paste is typed as an answer, and no line is typed while the one before awaits a prompt.
- A confirm's answer is just its one character, or else Enter, and is pressed only while that confirm is in the picture.
- While the picture shows a confirm, whoever caused it, no key is chosen but its answer and those of `/key`, `/type` and `/erase`.
- Every Enter begins a wait in which no redraw or erase key is chosen but those of `/erase`. None of your commands ends that wait. That it lasts until the right output or a lost Enter's timeout, even through a redial, is only tested. So is a pager's getting just one space.

**Quoted characters**
- In a line or an answer, outside a banner, a `quoted` character is pressed only straight after its own Ctrl-V. No other key of that try follows a Ctrl-V, and Enter waits for the character.
- A running paste presses Ctrl-V only when the next character is a `quoted` one, and never in a banner or for a confirm. So a paste with none gets no Ctrl-V. That its other keys don't depend on `quoted` is only tested.
- It's only tested that `/type` and `/key` get no Ctrl-V, that none is in your news or the account, and that one is cleared if its character never came.

**Errors**
- Once an error is recognized, no key is chosen until you paste or give `/resume`, `/fix`, `/abort`, `/type`, `/key` or `/erase`. Output, time, connections, `/status` and `/pause` don't change that.
- Only `/resume`, `/fix` and `/answer` set a stopped paste going. The first two do so if the console is connected, nothing is being typed, the line exists, and neither it nor its new text is an answer.
- The exception is a plain `/resume`, which is refused while the relay thinks that the last Enter may have been lost. Losing the console before the router's reply always makes it think so. That it still does after the redial, and that it notices a lost Enter when you type by hand, are only tested.

**Log messages**
- A line is reported as dropped, garbled or damaged, and the pace is slowed, only when the picture is wrong, isn't in doubt, and the relay has seen no way for a log message to explain it. It takes a silence of `echo_timeout_ms` too, unless the picture was already wrong before a message. That the relay sees every such way, as when a message swallows some of the echo or cuts a prompt, is only tested. So it's only partly proved that a log message is never taken for a dropped key.
- If the echo had no wrong key where a log message began, it has none when the message's line ends, though it may be short of keys. Plain text that goes on with the echo is joined to it exactly.
- That leaves out a line of output that holds an error or could be all echo. It also leaves out one that is too long to search, which puts the picture in doubt. That takes over 400 bytes with over 30 places where a message could begin, or a row of over 2 KB.
- The relay finds exactly the places in a line where a log or error format fits. Reading a format from the profile is only tested.

**Order and pace**
- A paste begins at its first line. At each line's Enter it moves on by one line, and past that line's answers. Otherwise it moves only to the line that you name. `/fix` changes just that line.
- Keys are chosen at least the current gap apart. Sending one can lag, by as long as it takes to read the router's latest output.
- If a line stops the paste as damaged, and you leave it by `/fix`, `/abort` or `/resume N` at another line, the pace goes back to what it was before that line. A damaged answer is also left by any `/resume N`, and by a plain `/resume` once it has lapsed. That the same goes for a sixth try that couldn't be checked is only tested.
- No other command changes the pace, and nor does a refused one.

**The account**
- Each Enter for a pasted line, each answer and each stop adds one entry to the account, in order and with the right line number. Storing, counting and wording the entries are only tested.
- A line is `failed` if, and only if, an error is recognized while the line awaits a prompt. It awaits one from its Enter until it's `ok` or `failed`, unless the console is lost or you type, paste, resume or fix.
- A line is `ok` only after some output has followed its last key, with no error so far. It isn't proved that the router had finished with the line by then.

**Who can type**
- An engineer is attached only under the name that her token gave. A command or a paste from a connection that has left or been replaced changes nothing.
- A console is sent nothing but the keys that were chosen for it, and a connection that has been replaced is given none. That it's sent no goodbye is only tested.

Also only tested: noticing that part of a line may have run, refusing `/type` for keys that were erased or came from `/key`, that pastes finish, erasing, paging, banners, learning the pace, and a console's signing in. The tests include:

- generated routers that drop, garble and double keys, and that stall or print a log message with any of IOS's stamps at any byte, even inside a prompt or an error
- generated sessions with stops, fixes, skips, lost Enters and lost consoles, where the whole account is compared with what the router ran
- generated pastes with answers, at routers that ask questions, damage keys, log at any byte and time out
- generated pastes with quoted characters, at routers that give help, and whose Ctrl-V is damaged or followed by a pause
- generated banners, which are damaged, paused and resumed at any key
- generated sessions at slow confirms and pagers, lines with any key read as Enter, links that are seconds late, slow help, and keys that are lost or hidden before a `/type`
- the built relay pasting into a real shell, and timed on the longest lines of output and the pastes with the most answers

An echo is the only evidence there is, so some faults can't be seen:

- A key that the router takes without echoing it, if a second fault hides the gap. Without `can_redraw`, that includes a doubled key whose other echo runs into the end of a log message, and keys that could be part of a log message, if five erasures in a row are lost just when those are all that's left.
- Output that stalls for `settle_ms` just where the row looks like a prompt, a question or an exact echo. Raise it for such a link.
- A line of output that fits a prompt's format whole, such as `<reply>`, with a log message and a pause just after it. A prompt that a message follows is the same bytes. That goes for a question's format too.
- A line of output that only a log message separates from a question that doesn't begin with a capital or `%`. It's taken for that question's beginning, so an answer's WORDS may be found in it.
- A part of a question that a log message swallows, if its line isn't ended until another message comes. An answer whose WORDS were there is passed over for the next that fits.
- A question that times out while its answer's last key is on its way. That key reaches whatever comes next.
- Keys that someone else left at the prompt, or a stray character, if they could be the first bytes of a log message that follows directly, as digits could be of a sequence number.
- Half of a banner's line that looks like a prompt, such as `##`, if it's still there after a redial and its erasure is lost.
- Without `can_redraw`, a banner's doubled first key that a log message makes look like a redraw, if part of its erasure is lost too.
- A lost Ctrl-V before a line's last character, if the router echoes that `?` and then stalls for longer than `echo_timeout_ms` before its help. The line is entered without it.
- An earlier try's echo, if it's later than half of `prompt_timeout_ms`, or if the router then stalls again, for longer than it did before. It passes for this try's.
- Without `can_redraw`, a damaged Ctrl-V, or an erase key that one made text, if a log message whose line isn't ended swallows its echo.
- A lost Enter, if output in no declared format comes just then and looks like the answer. `/type` would then add to that line. So would the next pasted line, in a banner or if that output ends in a bare prompt.
- A blank line's lost Enter, if the prompt happens to be redrawn just then.
- A key read as Enter, if the relay has begun to erase the line or has lost the console before the router shows it. In a banner, a log message just after it hides it too. Outside a banner, a first key read as Enter enters a blank line, or takes a question's default, and no warning is given.
- What part of a line did, if it brings a question in no declared format. The paste stops, but only says that the echo couldn't be checked. Part of an answer is usually told as a question that went away.
- Keys that the router holds at `/type`, if they followed output in no declared format whose line hasn't ended, which looks like a request for a password. Nor can an `/erase` that is lost at a console that has just connected, or the lost Enter of a `/type` whose echo is still on its way.

And a confirm can still read a key that you didn't mean for it:

- A key that is already on its way, as when part of a line has run, or the router doubles an Enter.
- A redraw, if part of a line prints some output and then takes over `echo_timeout_ms` to ask. That looks like a message in no declared format.
- An erase key, if a command leaves its line on the row for `prompt_timeout_ms` before it asks, with no output but log messages. That's taken for a lost Enter.
- A second space, if a pager is shown again while the first is on its way, after three or more log messages or after other output. That looks like a page.
- The next line's first key, if a banner's last line takes over `echo_timeout_ms` to ask. So can one after two `/type`s in a row, if the first one's prompt is that late.
