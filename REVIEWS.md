# Reviews

The ticket "Five faults in pasting a match" settled both reviews below. The first one's two bugs and its questions 1 to 3 were mended. The rest stays as it is, and README.md has the limits.

## 2027-01-09, of 8f9594e

Tried on the built page, in Chromium, at widths from 320 to 1,920 pixels:
- 390 random steps across two tabs: adding, replacing, weighting, ticking, renaming, deleting, painting and reloading. The list of matches, the comparison's goals and shares, and the grid agreed throughout with a separate model of the chain.
- Some 40 odd sheets, names with slashes and quotes, the largest counts, 200 matches in one team, 15 plans, and a league's 76 MB of events, which was read in 6 seconds.
- Double clicks, the keyboard, full storage, and restarting and killing the browser.

No fault was found in the weights or in any figure. There are two bugs, both to do with the paste dialog.

### Bugs

**1. In a short window or on a phone, a match is replaced for good with no warning in sight.**
- *Input:* In a window of 1,366 × 650, give Rovers the match Home, with the rows `A3,C1,36`, `H3,shot,12` and `H3,lost,8`. Open "Paste counts" again, paste `G3,shot,1`, click "Match name", type Home, and press Enter.
- *Right answer:* She sees that Home will be replaced before that happens. README.md says that a match is replaced "after a warning", and that it can't be undone.
- *What it did:* The dialog showed only "1 match", as it does for a new one. The warning was wholly below its bottom edge. Enter closed it, and Home went from 56 actions to 1, also after a reload. It's the same at 390 × 740. With a sheet of events, the warning is out of sight at 1,536 × 730 too.

**2. A double click on the dialog's buttons paints the plan behind it.**
- *Input:* On a first visit at 1,366 × 650, open "Paste counts", paste `G3,shot,1`, and double-click "Use these counts". Or at 1,440 × 900, paint Stand off 3 in G5, pick Press, open "Paste counts", and double-click "Cancel".
- *Right answer:* The dialog closes, and the plan is as it was. She painted nothing, and Cancel least of all should change her work.
- *What it did:* In the first case My plan gained Press 1 in H5, and went from 13 points to 14. In the second, G5 changed from Stand off 3 to Press 3. Both were saved, with no message. Undo takes it back, if she notices before a reload. Which zone is hit, if any, depends on the window's size.

### For the owner to decide

Each of these was seen. None breaks a written rule, but each could hurt an analyst.

1. **Should a row of events that doesn't fit its header be refused?** With decimal commas, `pass,10,5,50,5,90,5,50,5` under `type,x,y,end_x,end_y` is read as A1 to E1, and not A3 to H3. A row with a blank team, or with an unquoted comma in its match's name, is left out. Each time the preview says "0 rows were skipped". If two sheets are joined and the second's header has y before x, its rows are read by the first's header.
2. **Should an unknown outcome be a turnover?** Every pass that's marked `Completed`, `Successful` or `NA` becomes one. The only sign is the preview's count of passes, and a short window hides that. If the column is called `pass_outcome`, every pass is completed. If the team's column is called `team_name`, both sides are counted as one.
3. **Should the same counts be added twice without a warning?** "Fill in from" and then "Use these counts" adds a team's own sum to it as a new match. With the rows `A1,B1,14`, `A1,H3,1`, `A1,lost,1`, `H3,shot,10` and `H3,lost,10`, that makes A1 and H3 certain, and the route from A1 becomes the ball to H3 that was played once.
4. **Should a reload keep the side that y starts at?** It keeps the unused sheet, but puts "Their right" back to "Their left", which swaps the wings unless she notices.
5. **Should "Put it back" offer back what it replaces?** Whatever she has typed since "Fill in from" is written over, with no such offer.
6. **Is it enough to have no backup?** Killing the browser half a second after a dab lost that dab, with no notice. A weight that was set just before it was kept.

## 2027-01-09, of bc06dc0

A second look, where the review above didn't go. The code hasn't changed since, so its bugs and questions still stand. Tried on the built page, in Chromium:
- 30 random opponents and plans, against a separate model: all four maps, the question marks, the ball wins and the open spaces, and both routes and the card's percents from 90 zones. All agreed. A minute of "Watch them play" was in line with it too.
- Strokes that leave the pitch, two fingers, shortcuts in dialogs and lists, deleting from a sorted table, and stopping or undoing the assistant.
- Damaged plans, matches and opponents, blocked storage, renaming a team with storage full, and a tab that was frozen or left by Back while another saved.
- Some 35 more sheets, typing in the field, a 3.6 MB paste, and 20 teams of 38 matches, which opened in about a second.

No saved work was lost, and no figure was wrong for the counts that were read. There's one new bug, and it's small.

### Bugs

**1. The dialog asks for "commas or tabs", but a row that's typed with the Tab key is dropped or refused.**
- *Input:* Open "Paste counts", and paste the rows `team,type,x,y,end_x,end_y` and `Rovers,pass,5,50,90,50` with tabs for the commas, as a spreadsheet gives them. On the next line type Rovers, Tab, shot, Tab, 90, Tab, 50. Click "Use these counts".
- *Right answer:* The match has 1 pass and 1 shot, as it does when that same row is pasted. The dialog offers tabs, and the field takes the key and shows a gap like those in the rows above.
- *What it did:* Each Tab wrote two spaces. The preview had 1 pass, 0 shots and "0 rows were skipped", and the match was saved with 1 action. With counts, typing A3, Tab, B2, Tab, 14 is refused with "Line 1 should be from, to and a count".

### For the owner to decide

Each of these was seen. None breaks a written rule.

1. **Should one shot be enough to end the typical rate?** The rows `A3,C1,360 C1,F1,300 F1,H3,200 H3,G3,100 A3,lost,40 C1,lost,60 F1,lost,100 H3,lost,80` give 2.95 goals unpainted, with a note that shots were assumed. Adding `H3,goal,1` cuts that to 0.75, and the note goes. So a record of passes and goals alone makes a team look far safer for having scored.
2. **Should ditto marks be able to swallow rows?** In a sheet of events with a column of notes, two notes that are just `"` are read as one quoted cell. The second's row and all those between are lost, and the preview says "0 rows were skipped".
3. **Should a sheet of counts heed its header?** Under `from,to,minute`, the rows `A3,B2,44` and `G3,shot,45` are read as 44 passes and 45 shots, and not one of each.
4. **Should a blank match mean the one above?** If a sheet names each match only on its first row, as merged cells do, each named match gets that one row. All the other rows, from every match, are pooled as "Match 1". The preview does show it.
5. **Should Ctrl+Z say what it undid?** At 1,366 × 650, paint A5, delete a match, and press Ctrl+Z. The match stays deleted, as she was told, but A5's paint goes, with the pitch scrolled out of sight and no message.
6. **Should the pitch fit a phone that's on its side?** At 844 × 390 it's taller than the screen, and leaves about 43 pixels at each side to scroll by. A swipe up the middle didn't scroll, and painted Press in D2, D3 and D4.
