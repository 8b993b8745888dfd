# The format of cues.bin

This is all that a player needs to know to read a cue track.

Time is counted in *ticks*, which are hundredths of a second. Projectors are numbered from 0, so
projector 0 here is "Projector 1" in loading.txt. When the track starts, every tray is at slot 1 and every
lamp is off.

## The file

| Part | What it is |
|-|-|
| signature | Four ASCII bytes: `CUE1` for a track that plays once, or `LOOP` for one that loops |
| lead-in | A number, 1 or more: the track starts this many ticks before the show's 0:00 |
| words | Numbers, to the end of the file |

Every number is an unsigned LEB128 varint. Each of its bytes holds seven bits, the lowest first, and all
but its last byte have the top bit set.

## Words

A word is `8 * operand + opcode` in a CUE1 track, and `10 * operand + opcode` in a LOOP track. A player
acts on the words in turn, and only a wait takes any time. It remembers a *length*, which is 1 at first,
and a *level*, which is 1000 at first. All the projectors share those two.

| Opcode | Name | Operand | What it does |
|-|-|-|-|
| 0 | wait | ticks | Lets that many ticks pass |
| 1 | advance | projector | Switches the lamp off, and moves the tray on to its next slide |
| 2 | warm | projector | Switches the lamp on, too low to be seen |
| 3 | fade_up | projector | Moves the dimmer evenly to the level, up or down, over the length |
| 4 | fade_out | projector | Moves the dimmer evenly to 0, over the length. The lamp stays on |
| 5 | set_length | ticks, 1 or more | Sets the length. With an operand of 0, it begins a far repeat instead |
| 6 | set_level | 0 to 1000 | Sets the level, in thousandths of full |
| 7 | near_repeat | see Repeats | Stands for words that came lately |
| 8 | home_forward | projector | LOOP only. Switches the lamp off, and moves the tray forward by one slot, which may be empty. Slot 1 follows the last |
| 9 | home_backward | projector | LOOP only. Switches the lamp off, and moves the tray back by one slot |

A word whose operand is a projector is an *order*. A fade takes its first step in the tick of its order,
so one of length 1 is a cut.

## The end

A CUE1 track ends in the tick that its waits have brought it to.

A LOOP track ends with a wait, and its waits add up to the time from one showing to the next. As soon as
the last wait is over, a player starts again from the first word. The length and the level are then as
they were at first, and repeats know nothing of the showing before.

## Repeats

A repeat stands for `count` words. They're copied one by one, each from `distance` words back, so a repeat
may reach into its own output. Both numbers count words as they are once all earlier repeats have been
written out. The distance is at least 1, and never reaches back before the first word.

A **near repeat** is one word, with opcode 7 and the operand `256 * count + distance - 1`. So it reaches
at most 256 words back. It copies words just as they are.

A **far repeat** is three numbers: the word 5, the count and the distance. It reaches any way back. An
animation that changes slides goes to other projectors in each round, so a far repeat copies an order by
its projector's *rank*, and not its number. It copies other words just as they are.

- The projector that had the latest order has rank 0. Of the others, the one that had the latest has rank
  1, and so on. Every order counts, including those that repeats stand for.
- If n projectors have had orders, one that has had none has the rank n + its number.
- To copy an order, find the rank that its projector had just before that order. The copy has the same
  opcode, and is for the projector that has that rank now.

## Examples

Here is a whole track, in hexadecimal.

    43 55 45 31   CUE1
    03            start 3 ticks before 0:00
    0a            warm projector 1
    18            wait 3 ticks
    55            set the length to 10
    a6 1f         set the level to 500
    0b            fade projector 1 up
    60            wait 12 ticks
    0c            fade projector 1 out
    50            wait 10 ticks
    09            advance projector 1
    80 01         wait 16 ticks

Here are some first words of CUE1 tracks, in decimal.

| Words | Written out | Why |
|-|-|-|
| 8, 3, 10255 | 8, 3, 8, 3, 8, 3, 8 | 10255 is a near repeat of 5 words from 2 back |
| 3, 11, 19, 3, 5, 4, 1 | 3, 11, 19, 3, 11, 19, 3, 11 | Projectors 0, 1, 2 and 0 fade up. That last order went to rank 2, and so do its 4 copies |
