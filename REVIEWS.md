# Reviews

## 2027-01-09, at 7b04660

Two small bugs. I found no panic, no proved rule broken, and no answer lost outside the limits that README.md gives.

### Bugs

**1. After the browser's Back, a reload gives the turn to someone else, and "Take back" outlasts a change of turn.**

- Input, in one tab of a fresh Chromium: press 1 as Player 1. Open a friend's link from the address bar, and add the player Bo there. Press Back, which shows "Turn: Player 1". Press 1, and reload.
- Right: it's still Player 1's turn, at question 3. README.md says that the turn "belongs to the tab, and outlasts a reload". It would be as right if Back had shown Bo, and the reload had too.
- Seen: the reload shows "Turn: Bo" at question 1, with no notice, and the next press is saved as Bo's. Player 1's two answers are intact.
- Also seen: straight after Back, "Take back" is enabled, and U erases Player 1's first answer. TICKET.md and README.md say that the offer ends at a change of turn.

**2. Comparing with someone who is named "You" labels both sides "You".**

- Input: rename Player 1 to "Me", and choose the later pair of stages ten times. Add a player "You", and choose the earlier pair ten times. Switch to Me, open Friend, and compare Me with You.
- Right: the words say whose ruler is whose, as they do for a link with a player's name, which gets "(link)". Names have to differ so that people can be told apart.
- Seen: "You sees the kettle coming first", over "You: stage 17.4" and "You: stage 2.6". The player whose turn it is sees it last. Both rulers, both percentages, both animations and both strips are labeled "You" too, so only color and position part them. A link with `name=You` does the same.

### For the owner to decide

README.md names each of the first six. I tried them, and each could hurt a user.

- **A killed browser loses answers, and doesn't say so.** I gave 20 answers in 30 seconds and killed Chromium. It reopened with 4. An earlier ticket accepted this, but it can be most of a round.
- **A tab that once couldn't save can stop saving for good.** With storage full, tab A answered. Room was made, and tab B answered for the same player. A went on taking answers and saved none, and a reload lost them. It warns throughout, but doesn't say that making room no longer helps. Such a tab also goes on counting an answer that another tab took back.
- **The storage warning moves the pairs.** With storage full, an answer moved them down 60 pixels in a 1280-pixel window, and taking it back moved them up again. TICKET.md says that they never shift for taking back. Should that cover the warning?
- **A very keen eye gets margins that are too narrow.** For players who see one part's steps as 100 times the others, they held 41 to 63% of the marks. The page stated the usual ±6 to 9%, and halfway's range missed the truth for a third of the tail watchers.
- **A contradiction can narrow halfway's range.** Choose pairs 1, 2, 1, 2, 1, 1. The last is a contradiction, and the uncertainty rises from ±32.1% to ±33.0%, but the range goes from 5.1–18.5 to 6.0–18.9. An earlier ticket accepted this.
- **Two tabs that answer for one player at the same instant lose an answer.** They did in 10 tries of 10. The loser only says "Another tab changed your answers." It takes a script to be that quick.
- **Ties count as contradictions.** A simulated player who sees every step as equal, and chooses pair 1 in a tie, was told at answer 77 that they contradict a chain of earlier answers. There's no way to answer "the same".
- **A one-sided player gets the same questions again.** One who always chose the earlier pair had 11 repeats in 30 questions, and 78 in 100.

### What else I tried

In the built page, driven in Chromium:

- Taking back by the button and by U: at once, twice, with Caps Lock or Ctrl, in a menu or a dialog, at the thirtieth answer, and in two tabs. The pairs stayed still at eleven widths from 320 to 1000 pixels. At 280, scrolled to the bottom, they moved by 16. On a Russian layout, the U key does nothing.
- Double clicks on the thirtieth answer, on buttons and menus that lie over the pairs, and with the processor slowed six times. None gave a stray answer, and nor did holding Enter.
- Storage that was really full, storage that was blocked, and saved answers cut short at a dozen places, followed by an answer, U and a reload.
- Names with `&`, `#`, `%`, `+`, quotes, markup, Arabic and 30 emoji, through links that were opened and pasted. Keeping a friend, and replacing one after a no and a yes.
- 24 players with 400 answers each, on a phone's screen. An answer took 0.1 s, and the line-up 1.3 s.

In tests that I didn't commit:

- Fourteen odd players, such as one who always contradicts and one who changes sides, gave 1,000 answers each. Nothing panicked, and every question had an answer that fits.
- With fresh seeds, the margins held at least 94% of the marks for watchers of each part, at five times after 30 answers, and at ten times after 30, 100 and 400.
