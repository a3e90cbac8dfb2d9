# Reviews

## 2027-01-09, at d4f2bcb

I read all the code, and drove the built page in Chromium. These went as they should:

- 50 rounds, with a drawn file and a reload between each. All 688 questions and probes, 117 old answers and the progress on unchanged facts agreed with a separate model.
- Two tabs, double clicks, a file and a save that were cut short, the same file twice, and full storage.
- Markup and other scripts in names, years of six digits, and a reign within one year.
- Worlds of 300 to 2,000 characters. The slowest step was opening the largest file, at 3 s.

### Bugs, worst first

The first three start from a blank world. The rules quoted are from the ticket "Tempt me with the old answer".

**1. The "old answer" can be one that was never shown.**
- Input: Ann was born in 240 and died in 300. Answer "To what age did Ann live?" with "About 60". Revise her birth to 231, and reload. Asked her age again, choose "I don't know". At the first probe, go to Facts, revise her birth to 220, reload, and drill until her age is asked.
- Right: "About 60" is offered and told. "Whatever the page calls the old answer is one that I was shown", "however many edits, files or reloads have come between".
- Seen: the choices were About 69, 76, 80 and 87, and the verdict said "Before the revision, the answer was “About 69”." The page had never given 69 as the answer.
- Also: miss her age the first time that it's asked, and revise 240 to 231 during the probes. The next verdict on it gives "About 60", where there should be no old answer.
- README.md says that an answer counts as shown once you've replied, but that's less than the ticket says must hold.

**2. The old answer goes to a reign or a parent that didn't change, and the one that did is asked without it.**
- Input: Bram ruled Orn from 300 to 310, and from 320 to 330. Answer "When did Bram rule Orn?" for the first reign only. Add that he ruled from 300 to 312, and settle the contradiction by striking 300 to 310. Reload the drill, answer, and reload it again.
- Right: "300 to 312" is the new answer in place of the one shown, so it's asked beside "300 to 310", as a revision.
- Seen: the untouched reign came under "The canon was revised", and its verdict read "320 to 330. That’s right. Before the revision, the answer was “300 to 310”." Then "300 to 312" came as "New ground", with no old answer offered or told.
- Also: Maud and Tancred are Edric's parents, and only Maud has been shown. Strike her link, and add Senna's. Maud is told as the old answer to Tancred, and Senna's verdict gives none.

**3. An edit under a waiting question loses its old answer for good.**
- Input: Bram is Hale's parent, and that's been shown. Add that Odile is too. Drill until "Which of these is a parent of Hale?" offers Odile, and don't answer. Go to Facts, strike Bram's link, return to Drill, and pick Odile.
- Right: Bram is offered, and the verdict gives him as the old answer, either now or when the question is next asked.
- Seen: the heading became "The canon was revised", but the choices were still Odile and "The canon doesn’t say". The verdict gave no old answer, and nor did the next two on that question.

**4. The zoomed timeline still cuts a year at the column of names.**
- Input: with the Herons, zoom the timeline in three steps, and scroll until Aldric's birth dot is just right of the names.
- Right: 212, or nothing. The ticket's complaint was that "185 reads as "85"".
- Seen: his row reads "Aldric 12". The years on the axis are mended, but not those beside the dots.

### For the owner to decide

README.md gives each of these as a rule. I saw each, and each could leave an editor believing something false.

- **A large revision can go unreviewed where a small one wouldn't.** Ann was born in 240 and Bor in 245, and I've answered who was born first, and whether Bor was alive at her birth. Revising her to 260 changes both answers. Neither is asked again, since the births are now over 12 years apart. Her year of birth is.
- **A file that changes every fact has no old answers.** Ann lived from 240 to 300, and I've been shown 240. A file says 231 to 305. Its dialog says that it revises 2 facts, and her birth comes under "The canon was revised", but 240 is neither offered nor told. Moving the calendar of a world with no parent links would do the same.
- **An old age within a year of the new one isn't offered,** though the ticket makes no exception. After 240 becomes 239, the verdict gives "About 60", but the choices don't have it. README.md says the same of a kinship that still holds beside a closer one.
- **A date in a clash can still be drilled.** Gran was born in 300, her child in 320 and her grandchild in 250. Gran's birth stays "Not yet asked", though it can't be true with the grandchild's. You settled this in an earlier ticket, so it's here only for completeness.
