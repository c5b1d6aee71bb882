# Reviews

## 2027-01-09, at 7b04660

Two small bugs. I found no panic, no proved rule broken, and no answer lost outside the limits that README.md gives.

### Bugs

**1. After the browser's Back, a reload gives the turn to someone else, and "Take back" outlasts a change of turn.**

- Input, in one tab of a fresh Chromium: press 1 as Player 1. Open a friend's link from the address bar, and add the player Bo there. Press Back, which shows "Turn: Player 1". Press 1, and reload.
- Right: it's still Player 1's turn, at question 3. README.md says that the turn "belongs to the tab, and outlasts a reload". It would be as right if Back had shown Bo, and the reload had too.
- Seen: the reload shows "Turn: Bo" at question 1, with no notice, and the next press is saved as Bo's. Player 1's two answers are intact.
- Also seen: straight after Back, "Take back" is enabled, and U erases Player 1's first answer. TICKET.md and README.md say that the offer ends at a change of turn.

**2. Comparing with someone who is named "You" labels both sides "You".**

- Input: rename Player 1 to "Me", and choose the later pair of stages ten times. Add a player "You", and choose the earlier pair ten times. Switch to Me, open Friend, and compare Me with You.
- Right: the words say whose ruler is whose, as they do for a link with a player's name, which gets "(link)". Names have to differ so that people can be told apart.
- Seen: "You sees the kettle coming first", over "You: stage 17.4" and "You: stage 2.6". The player whose turn it is sees it last. Both rulers, both percentages, both animations and both strips are labeled "You" too, so only color and position part them. A link with `name=You` does the same.

### For the owner to decide

README.md names each of the first six. I tried them, and each could hurt a user.

- **A killed browser loses answers, and doesn't say so.** I gave 20 answers in 30 seconds and killed Chromium. It reopened with 4. An earlier ticket accepted this, but it can be most of a round.
- **A tab that once couldn't save can stop saving for good.** With storage full, tab A answered. Room was made, and tab B answered for the same player. A went on taking answers and saved none, and a reload lost them. It warns throughout, but doesn't say that making room no longer helps. Such a tab also goes on counting an answer that another tab took back.
- **The storage warning moves the pairs.** With storage full, an answer moved them down 60 pixels in a 1280-pixel window, and taking it back moved them up again. TICKET.md says that they never shift for taking back. Should that cover the warning?
- **A very keen eye gets margins that are too narrow.** For players who see one part's steps as 100 times the others, they held 41 to 63% of the marks. The page stated the usual ±6 to 9%, and halfway's range missed the truth for a third of the tail watchers.
- **A contradiction can narrow halfway's range.** Choose pairs 1, 2, 1, 2, 1, 1. The last is a contradiction, and the uncertainty rises from ±32.1% to ±33.0%, but the range goes from 5.1–18.5 to 6.0–18.9. An earlier ticket accepted this.
- **Two tabs that answer for one player at the same instant lose an answer.** They did in 10 tries of 10. The loser only says "Another tab changed your answers." It takes a script to be that quick.
- **Ties count as contradictions.** A simulated player who sees every step as equal, and chooses pair 1 in a tie, was told at answer 77 that they contradict a chain of earlier answers. There's no way to answer "the same".
- **A one-sided player gets the same questions again.** One who always chose the earlier pair had 11 repeats in 30 questions, and 78 in 100.

### What else I tried

In the built page, driven in Chromium:

- Taking back by the button and by U: at once, twice, with Caps Lock or Ctrl, in a menu or a dialog, at the thirtieth answer, and in two tabs. The pairs stayed still at eleven widths from 320 to 1000 pixels. At 280, scrolled to the bottom, they moved by 16. On a Russian layout, the U key does nothing.
- Double clicks on the thirtieth answer, on buttons and menus that lie over the pairs, and with the processor slowed six times. None gave a stray answer, and nor did holding Enter.
- Storage that was really full, storage that was blocked, and saved answers cut short at a dozen places, followed by an answer, U and a reload.
- Names with `&`, `#`, `%`, `+`, quotes, markup, Arabic and 30 emoji, through links that were opened and pasted. Keeping a friend, and replacing one after a no and a yes.
- 24 players with 400 answers each, on a phone's screen. An answer took 0.1 s, and the line-up 1.3 s.

In tests that I didn't commit:

- Fourteen odd players, such as one who always contradicts and one who changes sides, gave 1,000 answers each. Nothing panicked, and every question had an answer that fits.
- With fresh seeds, the margins held at least 94% of the marks for watchers of each part, at five times after 30 answers, and at ten times after 30, 100 and 400.

## 2027-01-09, second review, at 1d4c3c8

Two more small bugs, both under Friend. I found no panic, no proved rule broken and no lost answer. The code hasn't changed since the review above, so its two bugs are still open.

### Bugs

**1. A ruler that was kept under a new name is still said not to be kept.**

- Input, in a fresh Chromium: open a link that Player 1 sent, which has no name. Under Friend, change "Keep it as" from "Your friend" to "Cy", and press Keep. Reload, and open Friend.
- Right: the page doesn't say that the ruler is only in the link, since it's saved as Cy's. README.md says that the name "can be changed first", and that's the natural thing to do with a link that has none. README.md does allow the link to stay in the line-up.
- Seen: Cy is kept, but the page goes on saying "The ruler from Your friend is only in this link, until you keep it", before and after the reload. Pressing Keep again before it asks "Replace Cy?". After it, Keep saves the same ruler as a second friend, who takes another of the 24 places.

**2. A link that's pasted after a question loses its name, with no notice.**

- Input: paste `How about mine? ` and then a whole link with `name=Di` into "Their link", as when a chat message is copied whole. Press Enter.
- Right: the ruler is Di's, as it is when the message begins `Mine: `. Refusing the text would be right too.
- Seen: the ruler is accepted as "Your friend", and the address now has that name in place of Di's.

### For the owner to decide

- **One early slip gets many good answers called contradictions.** A player sees each of the tail's steps as ten times the others, and never misjudges. They end a round with no contradictions, at ±7.0%. With only their first answer wrong, they end with 11, at ±10.0%, and are told "Contradicts answer 1" again and again. By 100 answers it's 37 against 2. Their halfway stays about right, but once the second answer is given, only "Start over" clears the slip. The keys are `212122211212111111122212221211`. Should an answer go on standing when so many contradict it?
- **Pressing one key throughout gives a ruler that looks real.** Pressing 2 thirty times gives stage 13.0 at ±8.8%, which is close to a careful player's ±7%. Pressing 1 gives stage 8.3, and Friend says that this player "sees the kettle coming first". Of 400 simulated guessers, 24 got ±8% or better, and 58 of their 200 pairs were told that their halfways differ. README.md says that guessers' rulers mean nothing, but the page never does.
- **Halfway's range often misses for someone who watches two parts.** For careful players who see the tail's and the spout's steps as ten times the rest, it missed the true halfway for 36 of 100 after a round, and for 12 of 60 after 100 answers. Their margins still held 92% of the marks. README.md's figures cover only one part, and only the marks.
- **Two people can have names that look the same.** "Bo Li" is accepted again with two spaces in the middle. Both then show as "Bo Li" in the turn menu, the line-up and "Remove Bo Li?", so the wrong one could be given an answer or erased.
- **Choosing one other ruler stops the comparison from following the turn.** With a link open on Bo's turn, change only "With this one" to Cy, and switch to Player 1. It's still Bo against Cy. README.md says that it follows the turn "until two others are chosen", which can be read either way.

### What else I tried

In the built page, driven in Chromium:

- About 1,200 random steps in two tabs: answering, adding, renaming, switching, pasting, keeping, replacing, removing, starting over, choosing, reloading, Back and Forward. After each, the line-up, the choosers, the portraits and the player's link agreed with each other, and the line-up with storage.
- Back while "Replace Cy?" was open, which replaced nobody. Back to a page whose player had since answered and been renamed, which caught up.
- Double taps on a phone's pairs, menus and dialogs, taps that dismiss them, and keys while a dialog was open with nothing focused. None gave a stray answer.
- Links with broken escapes, control characters, extra parameters, trailing punctuation and extreme rulers, and two links pasted at once. A player's and a friend's cards, cut short at eleven places.
- Plain HTTP under a host name, a slow script, the number pad, and digits typed with Shift.
- Sorting and paging 300 answers, and another tab shortening the list meanwhile. The animation, timed against the ruler, was even in both directions.
- Long play. An answer took 0.2 s after 1,000 answers, 1 s after 3,000, and 10 s after 10,000.

In tests that I didn't commit:

- After a round, the margins held at least 90% of the marks for players who ignore one part, see one sudden jump, slip once, or misjudge by 15%. At 20% they held 83%.
- Of 200 pairs of careful players with the very same eye, two were told that their rulers differ, and none that their halfways do.
