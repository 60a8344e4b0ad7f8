# Reviews

## 2027-01-08, of commit 794e81a

One small bug was found, and none in the matching.

### What was tried

All of it was on the built site, in Chromium.

- About 1,000 random changes through the page's own buttons, in yards of up to about 36 pieces with many ties, and a reload every 40 or so. After each, the lists, the marks and the cards were compared with a separate model, and the plan with a separate matcher, for most pairs, then orders, then evenness. Undo, the forecast and 80 rescue lids were checked too. All agreed.
- Double landings by touch, also with the processor slowed six times. The pencil on six sizes of tablet. Scrolling and sorting 200 tanks. Sizes such as `450.55`, `450,5`, `1,200` and `-450`.
- Killing the browser just after a change, and using a tab of the previous version beside this one. Neither lost a saved change. Five saves that break a rule were each refused.
- Speed. An answer took about 0.6 s with 400 tanks and 400 lids of one color, and 4.4 s with 300 tanks, 200 lids and a clearance of 30 mm.

### Bugs

**1. After the latest piece's color is corrected, the next piece still gets the wrong color.**

- **Input.** In an empty yard, on Tanks, press Next, 450, Add tank, which enters black tank 1. Press its pencil, Green, Next, Save. Then press Next, 451, Add tank.
- **Right answer.** "Added green tank 2". README.md says that the next piece starts with the latest one's color, and the latest is green. Someone who mends the first tank of a green batch would otherwise enter the rest as black, and be told to put black lids on them.
- **What it did.** "Added black tank 2, 451.0 mm." With a reload after Save, the same presses add a green one. Lids do the same. The pad also keeps the color of a piece that Undo has taken back, and stays on black when the sample is opened, whose latest tank is blue.

### For the owner to decide

Each was seen, and could hurt a user. README.md gives most of them as rules or limits.

1. **A new lid can inherit a rejection, so the rescue size fails.** Enter tank 1 (450.0) and lid 1 (449.0), answer Doesn't Fit, and remove the lid. The card asks for 447.0–449.5 mm. Enter a new lid of 449.0 with the number that the pad offers, which is 1 again. No pair is made, and the card says that it "measures right, but didn't fit". Correcting it to 448.0 doesn't help. This is an exception to the standing rule that a rescue lid makes one more pair.
2. **A rejected pair can be offered again without Undo.** In the same yard, remove the rejected lid and enter it again as 449.1. It's offered for tank 1.
3. **New yard says "Undo brings them back", with no limit.** Each piece that's entered is a change, so after an empty yard and 50 tanks, the old yard is gone for good.
4. **Full storage is reported just once.** With the browser's storage filled from outside, Fits brings up "Your changes couldn't be saved on this device". After Dismiss, two more answers gave no warning, and a reload lost all three.
5. **A customer's tank doesn't say so while it's aside, except in the Tanks list.** In the sample, mark tank 15 and set it aside. Left over, Check and the question before Scrap don't mention the order. The ticket doesn't ask them to.
6. **A card can warn of every size when all are safe.** Enter tanks 1 (450.0), 2 (451.0) and 3 (450.0) and lid 11 (449.0), and mark tank 3. Tank 1's card says "At any size, it may go to another tank". Each of the 26 sizes in its range rescued it.
7. **A glove that bounces and slips on On order takes the mark off again.** Two landings 0.15 s and 40 px apart made two changes. Fits, Undo and Same size ignore such a landing.
8. **Spare lids can't be printed by themselves.** There's no Print button unless a tank is left over or a piece is aside.
