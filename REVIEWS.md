# Reviews

These say what each review found at the time. README.md lists the bugs that remain, under "Known limits". The others are mended, as is the large revision that went unreviewed, and the owner has settled the other rules as they stand.

## 2027-01-09, at d4f2bcb

I read all the code, and drove the built page in Chromium. These went as they should:

- 50 rounds, with a drawn file and a reload between each. All 688 questions and probes, 117 old answers and the progress on unchanged facts agreed with a separate model.
- Two tabs, double clicks, a file and a save that were cut short, the same file twice, and full storage.
- Markup and other scripts in names, years of six digits, and a reign within one year.
- Worlds of 300 to 2,000 characters. The slowest step was opening the largest file, at 3 s.

### Bugs, worst first

The first three start from a blank world. The rules quoted are from the ticket "Tempt me with the old answer".

**1. The "old answer" can be one that was never shown.**
- Input: Ann was born in 240 and died in 300. Answer "To what age did Ann live?" with "About 60". Revise her birth to 231, and reload. Asked her age again, choose "I don't know". At the first probe, go to Facts, revise her birth to 220, reload, and drill until her age is asked.
- Right: "About 60" is offered and told. "Whatever the page calls the old answer is one that I was shown", "however many edits, files or reloads have come between".
- Seen: the choices were About 69, 76, 80 and 87, and the verdict said "Before the revision, the answer was “About 69”." The page had never given 69 as the answer.
- Also: miss her age the first time that it's asked, and revise 240 to 231 during the probes. The next verdict on it gives "About 60", where there should be no old answer.
- README.md says that an answer counts as shown once you've replied, but that's less than the ticket says must hold.

**2. The old answer goes to a reign or a parent that didn't change, and the one that did is asked without it.**
- Input: Bram ruled Orn from 300 to 310, and from 320 to 330. Answer "When did Bram rule Orn?" for the first reign only. Add that he ruled from 300 to 312, and settle the contradiction by striking 300 to 310. Reload the drill, answer, and reload it again.
- Right: "300 to 312" is the new answer in place of the one shown, so it's asked beside "300 to 310", as a revision.
- Seen: the untouched reign came under "The canon was revised", and its verdict read "320 to 330. That’s right. Before the revision, the answer was “300 to 310”." Then "300 to 312" came as "New ground", with no old answer offered or told.
- Also: Maud and Tancred are Edric's parents, and only Maud has been shown. Strike her link, and add Senna's. Maud is told as the old answer to Tancred, and Senna's verdict gives none.

**3. An edit under a waiting question loses its old answer for good.**
- Input: Bram is Hale's parent, and that's been shown. Add that Odile is too. Drill until "Which of these is a parent of Hale?" offers Odile, and don't answer. Go to Facts, strike Bram's link, return to Drill, and pick Odile.
- Right: Bram is offered, and the verdict gives him as the old answer, either now or when the question is next asked.
- Seen: the heading became "The canon was revised", but the choices were still Odile and "The canon doesn’t say". The verdict gave no old answer, and nor did the next two on that question.

**4. The zoomed timeline still cuts a year at the column of names.**
- Input: with the Herons, zoom the timeline in three steps, and scroll until Aldric's birth dot is just right of the names.
- Right: 212, or nothing. The ticket's complaint was that "185 reads as "85"".
- Seen: his row reads "Aldric 12". The years on the axis are mended, but not those beside the dots.

### For the owner to decide

README.md gives each of these as a rule. I saw each, and each could leave an editor believing something false.

- **A large revision can go unreviewed where a small one wouldn't.** Ann was born in 240 and Bor in 245, and I've answered who was born first, and whether Bor was alive at her birth. Revising her to 260 changes both answers. Neither is asked again, since the births are now over 12 years apart. Her year of birth is.
- **A file that changes every fact has no old answers.** Ann lived from 240 to 300, and I've been shown 240. A file says 231 to 305. Its dialog says that it revises 2 facts, and her birth comes under "The canon was revised", but 240 is neither offered nor told. Moving the calendar of a world with no parent links would do the same.
- **An old age within a year of the new one isn't offered,** though the ticket makes no exception. After 240 becomes 239, the verdict gives "About 60", but the choices don't have it. README.md says the same of a kinship that still holds beside a closer one.
- **A date in a clash can still be drilled.** Gran was born in 300, her child in 320 and her grandchild in 250. Gran's birth stays "Not yet asked", though it can't be true with the grandchild's. You settled this in an earlier ticket, so it's here only for completeness.

## 2027-01-09, at 7cb1f7c

The code is as the review above found it, so its bugs are still open. I read the code, and drove the built page in Chromium, looking at the pictures, the forms, the focus and long use. These went as they should:

- 2,000 questions and probes in ten intermarried families, with missing and clashing dates, negative years and repeated reigns. By a separate model, each had just one true choice, and each right reply was marked right.
- 4,000 random steps in two tabs, through the forms, the drill and the focus. Nothing panicked, and no save became unreadable.
- A killed browser, which kept its answers, and blocked storage, which is warned of.
- A moved clock, either side of each interval from 1 to 180 days.
- Families of up to 442, with up to 20 children to a couple, after 500 answers and two struck links. No step of the drill took over 0.3 s.
- Oddly typed years, sorting and searching Facts, and typing a second pick into the focus while a question waits.

I didn't try a real save from an earlier version, or another browser.

### Bugs, worst first

**1. The family tree shows parents that the canon doesn't give.**
- Input: with the Herons, choose Senna, "Add a child", name the child Kay, and save. So someone who married into the family has a child outside it.
- Right: Odile's lines lead to Corvin and Senna, and Wren has no child. The page says "Each line and dot is one fact", and the tree is what an editor studies from.
- Seen: Senna moves to the top row, and her lines run behind other people's cards. One comes out of the bottom of Wren's card and goes to Odile, so Odile reads as the child of Corvin and Wren, who are siblings. Senna seems to have no child but Kay.
- Also: give the child to Liora instead. A line then runs from the bottom of Wren's card to the top of Isaut's, and both of Perrin's come out of Edric's. "Close family" for Perrin has that last fault too.

**2. Longer names can't be read or told apart on the timeline.**
- Input: with the Herons, rename Aldric "Aldric the Bold", Ysolde "Ysolde of Highfell" and Tancred "Tancred the Younger", and open the timeline. The page itself asks for "a number or a byname" when a name is taken.
- Right: each row's name can be read, and stays in its row.
- Seen: the three names wrap, and are printed over each other. At 390 pixels wide, such names take three lines and cover their neighbors.
- Also: zooming in cuts off most of the second line, so the rows of Aegon Targaryen I, II and III each read "Aegon". A verdict's timeline labels two of them "Aegon Targ…", and its tree labels all three "Aegon Targaryen…", with no tooltip. The chain above those pictures does have the whole names.

**3. A drill that had nothing to ask goes on saying so after another tab adds facts.**
- Input: start a blank world, and open Drill. In a second tab, add Ann, who was born in 240 and died in 300. Look at the first tab.
- Right: a question. README.md says that "with no focus, a round starts if any fact is uncontradicted".
- Seen: "There’s nothing to ask yet", though that tab has both facts. Going to Facts and back starts a round, and nothing is lost.

### For the owner to decide

README.md gives each of these as a rule, and I saw each.

- **Renumbering a king costs a colleague their progress.** Aldric II's birth and death are "Known" to me. A colleague renames him Aldric III, and adds an earlier Aldric II. Their file's dialog lists no renaming, and his two unchanged dates become "Revised". You settled that a shared name is matched by name, but also that renaming resets nothing, and here the two meet.
- **Two characters who began under one placeholder are taken for one.** I add "Unnamed heir", born in 280, and rename her Fay. A colleague adds their own, born in 330, and renames him Gil. Their file says "Fay is renamed Gil", and gives 330 as a revision of her birth.
- **A reign whose end isn't known can only be entered as still going on.** Add Zed, born in 900, to the Herons. The drill teaches that Nyx, who was born in 327, ruled Saltmere then. SPEC.md says that missing facts never produce a question.
- **A realm's capitals can't be corrected in the form once it has two reigns.** Revise Maud's reign to "SaltMere", and save. The form closes with no warning, and it's still "Saltmere".
