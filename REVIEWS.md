# Reviews

## 2027-01-08, of commit 794e81a

One small bug was found, and none in the matching.

### What was tried

All of it was on the built site, in Chromium.

- About 1,000 random changes through the page's own buttons, in yards of up to about 36 pieces with many ties, and a reload every 40 or so. After each, the lists, the marks and the cards were compared with a separate model, and the plan with a separate matcher, for most pairs, then orders, then evenness. Undo, the forecast and 80 rescue lids were checked too. All agreed.
- Double landings by touch, also with the processor slowed six times. The pencil on six sizes of tablet. Scrolling and sorting 200 tanks. Sizes such as `450.55`, `450,5`, `1,200` and `-450`.
- Killing the browser just after a change, and using a tab of the previous version beside this one. Neither lost a saved change. Five saves that break a rule were each refused.
- Speed. An answer took about 0.6 s with 400 tanks and 400 lids of one color, and 4.4 s with 300 tanks, 200 lids and a clearance of 30 mm.

### Bugs

**1. After the latest piece's color is corrected, the next piece still gets the wrong color.**

- **Input.** In an empty yard, on Tanks, press Next, 450, Add tank, which enters black tank 1. Press its pencil, Green, Next, Save. Then press Next, 451, Add tank.
- **Right answer.** "Added green tank 2". README.md says that the next piece starts with the latest one's color, and the latest is green. Someone who mends the first tank of a green batch would otherwise enter the rest as black, and be told to put black lids on them.
- **What it did.** "Added black tank 2, 451.0 mm." With a reload after Save, the same presses add a green one. Lids do the same. The pad also keeps the color of a piece that Undo has taken back, and stays on black when the sample is opened, whose latest tank is blue.

### For the owner to decide

Each was seen, and could hurt a user. README.md gives most of them as rules or limits.

1. **A new lid can inherit a rejection, so the rescue size fails.** Enter tank 1 (450.0) and lid 1 (449.0), answer Doesn't Fit, and remove the lid. The card asks for 447.0–449.5 mm. Enter a new lid of 449.0 with the number that the pad offers, which is 1 again. No pair is made, and the card says that it "measures right, but didn't fit". Correcting it to 448.0 doesn't help. This is an exception to the standing rule that a rescue lid makes one more pair.
2. **A rejected pair can be offered again without Undo.** In the same yard, remove the rejected lid and enter it again as 449.1. It's offered for tank 1.
3. **New yard says "Undo brings them back", with no limit.** Each piece that's entered is a change, so after an empty yard and 50 tanks, the old yard is gone for good.
4. **Full storage is reported just once.** With the browser's storage filled from outside, Fits brings up "Your changes couldn't be saved on this device". After Dismiss, two more answers gave no warning, and a reload lost all three.
5. **A customer's tank doesn't say so while it's aside, except in the Tanks list.** In the sample, mark tank 15 and set it aside. Left over, Check and the question before Scrap don't mention the order. The ticket doesn't ask them to.
6. **A card can warn of every size when all are safe.** Enter tanks 1 (450.0), 2 (451.0) and 3 (450.0) and lid 11 (449.0), and mark tank 3. Tank 1's card says "At any size, it may go to another tank". Each of the 26 sizes in its range rescued it.
7. **A glove that bounces and slips on On order takes the mark off again.** Two landings 0.15 s and 40 px apart made two changes. Fits, Undo and Same size ignore such a landing.
8. **Spare lids can't be printed by themselves.** There's no Print button unless a tank is left over or a piece is aside.

## 2027-01-08, of commit 8835b8a

A second review of the same code, where the first didn't look. It found two bugs. The first review's bug hasn't been fixed yet.

### What was tried

All of it was on the built site, in Chromium, with emulated touch where timing mattered.

- 48 changes in six one-color yards of 320 to 600 pieces, with orders, up to 150 rejections, many ties and a full Undo. Each plan agreed with a separate matcher, for most pairs, orders, evenness and keeping earlier suggestions. An answer took under 0.9 s, or about 2 s with a clearance of 99.9 mm. Each screen opened within 0.5 s.
- Correcting numbers among pieces of the same size, and second landings that stay down for a moment. These gave the bugs.
- Opening the page while its server hangs, or answers 404 or 500. The yard came up each time, within about 3 s. So did other forms of its address, offline.
- A rollback of the site, a save cut short, and two windows that answer at once.
- A short screen, large text, dark dialogs, forced dark, the order of sorted columns, and Backspace on text such as `é` and `４５０`.

### Bugs

**1. A glove's second landing counts if it rests on the button, so a pair that he hasn't tried is fitted or rejected.**

- **Input.** Open the sample yard, and tap Fits. Land on it again 0.4 s after that tap lifts, and lift 0.3 s later.
- **Right answer.** Only lid 24 is fitted, to tank 1. README.md says that "wherever it lands on them, a second press is ignored for 0.7 s after Fits or Doesn't Fit", and that no pair counts as fitted or rejected unless he said so. This press landed while tank 1 and its stamp were still showing. The same landing is ignored if it lifts at once.
- **What it did.** It also recorded "Lid 26 fits tank 2", a pair that came up while the glove was already down. On Doesn't Fit, the same two landings rejected lid 28 as well as lid 24, and set tank 1 aside.
- **The 0.3 s guards fail in the same way.** With a second landing after 0.15 s that stays down for 0.2 s, Undo took back two answers, Set tank aside set tanks 1 and 2 aside, and Same size brought back two tanks, one of them unmeasured.

**2. Correcting only a chalked number can change the pairings.**

- **Input.** In an empty yard, enter black tank 1 (450.0) and black lids 11 and 12 (both 449.0). The instruction is lid 11 on tank 1. By its pencil, correct lid 11's number to 17.
- **Right answer.** Lid 17 on tank 1. It's the same lid, and no size has changed. README.md says that where the fits leave a choice, the matcher "keeps the most of its earlier suggestions". He's likely to notice a mistyped number once he has fetched that very lid.
- **What it did.** The instruction became lid 12 on tank 1, and lid 17 became a spare. The news said only "Changed lid 11."
- **A tank can lose its lid in the same way.** Enter tanks 1 and 2 (both 450.0) and lid 11 (449.0). Press Set tank aside and then Same size, which leaves lid 11 on tank 2. Correct tank 2's number to 7. The lid goes to tank 1, and tank 7 is left over, with no word of that. The number of pairs and the gaps stay right.

### For the owner to decide

Each was seen, and could hurt a user.

1. **A yard that can't be read has no way back.** Mark a tank as on order, and roll the site back to 7a904b5. It says "The saved yard couldn't be read, so this one is empty." Enter one tank, and put today's site back. The yard is now that one tank. The old text is still in the browser's storage, but nothing on the page offers it. A save that's cut short is put away in the same way.
2. **A size typed straight into the pencil renumbers the piece.** The pencil opens on the number. In the sample, press tank 16's pencil, 308, Next, Save. It's now tank 308, still 307.9 mm, and the news is just "Changed tank 16."
3. **Pressing a limit doesn't save a typed tightest gap, but leaves it showing.** In the sample, on Clearance, press 1.0, Next, and "Up to 4.0 mm". The fields read 1.0 and 4.0, but the clearance is 0.5–4.0, and a gap of 0.8 mm is suggested. Only the tab's small figure shows it.
4. **A browser that forces pages dark turns the instruction pale on dark.** This was with Chromium's Auto Dark Mode emulated. Ordinary dark mode is fine.
5. **The pad doesn't fit a small tablet on its side.** At 962 × 485, which allows for the browser's bars, he has to scroll for 7, 8, 9, 0 and the point, and for Same size and Scrap. The instruction's numbers are 98 px, where README.md gives 120 for a tablet.
6. **A Wi-Fi login page takes the place of the offline copy.** While the site's address redirected to one, a reload showed that page and not the yard. Nothing was lost.
7. **Of two answers in the same instant, one is dropped without a warning.** Two windows were scripted to press Fits and Doesn't Fit in the same millisecond. In all five tries, both ended up showing Doesn't Fit. One person can't press that fast.
