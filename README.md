# Screenshot Session Guide

A checklist for taking hundreds of preview images of an interface kit. It leads you through every combination of screen, theme, language and device, in an order that seldom changes the slow settings. It runs in the browser with no server, and keeps your kit and your progress there.

1. **Set up.** List your settings, their options and how long each takes to change. Add the combinations that are impossible, and choose how files are named, and which usual options are left out of their names.
2. **Plan.** Choose every combination, every pair of options, or as many pairs as it can fit in a time limit. Each choice shows what it takes and what it misses.
3. **Capture.** Make the switch that it shows, save the picture under the name that it gives, and press Captured (D). Skip (S) asks which switches you'd already made, and can skip a whole option.
4. **Check folder.** Paste the output of `ls`, `dir` or `tree`, or drop the files. It lists what's missing, misnamed or unexpected, and can bring the checklist into line. If you let your screenshot tool name the pictures, it gives you a script that renames them.

A first visit opens an example. The Kit menu starts your own, and saves or opens one as a file.

## The rules that it keeps

"Proved" means that Stet's prover has checked it for every input. Three gaps apply to all of the rules.

- **The proofs cover the calculations, and not the page around them.** What's drawn, what a button or a key does, how one step leads to the next, saving, and which version Undo goes back to are only tested. A proof also doesn't show that a step never stops with an error.
- **The page can't see your device or your pictures.** The proofs are about the settings that it has recorded, and about files' names.
- **A setting can become "Not sure" even where a rule says that it stays.** That happens when a step withdraws a switch that was showing, as is described below. Which steps do so is only tested.

REVIEWS.md begins with the known bugs, which are all in parts that aren't proved.

| Rule | Proved | Only tested |
|-|-|-|
| Every required combination appears exactly once | On a full run, each possible combination is captured, skipped or still to take. No run has a shot twice. | The table and the download that list them |
| An impossible one never appears | No run, full or shortened, has a shot that one of your rules forbids. A rule forbids just the shots that match every row in which you ticked something. Saving it leaves your other rules in force. | The sentence and the count that describe a rule |
| Editing the kit keeps your rules | Unless you edit a rule, a shot whose options are all still there stays possible or impossible, as it was. Your rules only change when one loses an option, and every such loss is noticed. An option that you correct to an unused label keeps its rules, and a new one is never mistaken for one that you removed. No edit makes a setting list an option twice. | The notice of a loss, and its counts. That an option or a setting that you type is added, and that typing a list does what pasting it does, however you end it |
| No edit leaves a shot ticked under a new name unless you keep it | You're asked exactly when an edit would rename a captured shot. Unless you keep them, each shot that's still ticked has the name that it had. You aren't asked about a shot that the edit removes. | The count, the list of names, and finding a name that another shot would get |
| An edit keeps your other settings, ticks and skips | A setting stays known while its option is there, unless you relabel that option or the one that it's being switched to, and don't keep your shots. A shot stays while all of its options do, or if you remove a setting that has just one. It gains a new setting's first option. If you keep your shots, it keeps its tick and its skip. Otherwise its tick lasts if its name is the same, and its skip if its options are. A retake stays a retake, and no tick or skip comes from nowhere. | What counts as relabeling |
| Each has its own file name | No two shots of a kit get the same name, even in a kit from a file, and whichever options are usual. Nor do their words differ only in case, or in how accents are stored. No name is just an ending, such as .png, or one that Windows reserves, such as aux.png. None has a capital from A to Z, an ASCII space or control character, or any of `/ \ : * ? " < > \|`. | How a label or the kit's name is spelled as a word, with no invisible characters. That the ending is your format's. That whole names differ on a disk that ignores case in other alphabets. The warning about a name that's too long |
| A usual option is left out of names | Its word is left out, and the other words keep their order. The full name is kept only if nothing would be left, or another combination would get the same short one. A removed option is never usual. An edit of just the names leaves your ticks, skips and settings alone, unless you choose to take shots again. | That a name starts with the kit's, and has its parts in the order that you chose. The notice of the shots that keep their full names |
| After a skip, the instructions start from the settings that you have | A skip changes only the settings that you said you'd switched. The instructions go from the recorded settings to the shot, with none missing and none needless. Only a capture, a skip or a correction puts a setting on an option. Undo, an edit or opening a file can at most make one "Not sure". Once the withdrawn switches are "Not sure", the new instructions set up their shot, whichever of the old ones you'd followed. | That the recorded settings stay true to a simulated device, even if you do something else partway through the instructions |
| Each step leaves the rest alone | Retaking, bringing back and ticking off change just the shots that they're given. Correcting a setting puts no other on a new option. Neither that nor choosing a goal changes a tick or a skip. | That the next route suits the settings that you then have |
| A shortened run names any valid pair that it leaves uncovered | A pair is named exactly when some possible shot has it, and none that's captured or still to take does. A run of every pair only misses one if you've skipped every shot that has it. | That no pair is listed twice, the grid, and that the run is short. That a timed run fits its limit, shows no fewer pairs than the start of a full run would, and shows every pair if that run would fit |
| The folder check finds the gaps | A shot is reported missing exactly when it's wanted, and its name isn't among those read from your listing. A full run wants every possible shot, and a shortened one those that are captured or still to take. A name that was read is unexpected exactly when it's no possible shot's. An unexpected file gets no guess unless its ending is a format that a kit can have. | Reading the names from a listing, and their endings |
| No picture gets another shot's name | Only the pairing is proved, and not that a picture gets the right name. Sorting loses no picture and repeats none. Pictures are paired, first with first, with the captured shots that no file was found for, less any that you left out. The script is given just those pairs, and each misnamed file that's the only one for its shot. It's given no shot's name twice, no impossible shot's name, and nothing while the counts are found to differ. | **What decides a picture's name:** guessing which shot a file was meant to be, reading times and numbers from names, doubting their order, and keeping the order of your ticks. Also comparing the counts, and naming the retaken shots |
| A script does no harm | Only that it never gives a file another format's ending. That's checked as each script is made. | Reading an ending. The script's text, and all that it does when it's run: see its limits, below |

One more rule is checked at run time: each word of a name has only letters, digits and hyphens. If a label made any other, the page would stop that step with an error. A test puts every Unicode character through that.

The order is a search, and its quality is only tested. On a full run, the slowest setting is put on each of its options just once. On a fresh run with no impossible combinations, no order is quicker. In other cases the route is good, but may not be the best.

Two tests run whole sessions on a simulated device, with Undo, edits of the kit and skips of a whole option. project.tests compares each step with a plain model, and following.tests goes by the page's own words. near_miss_confusing_kits.tests draws kits whose labels look like each other, or like marks, times and counters, and checks what becomes of their files. options_typed_or_pasted.tests compares typed lists of options with pasted ones, ending them by keys, clicks, taps and drags.

### When a switch is withdrawn

You may already have made the switch that's showing. So when anything but Captured or Skip withdraws it, or changes the option that it leads to, that setting becomes "Not sure" and is given in full. That includes retakes, goals, edits of the kit, the folder check's buttons and correcting another setting. A switch that still stands is left as it is, and a setting that you correct yourself is believed. The doubt doesn't change which shot comes next.

A new label may stand for something else. So unless you keep your shots, relabeling an option makes its setting "Not sure" if it was on that option or being switched to it, even when nothing is asked. A change of case alone doesn't.

### Leaving the usual option out

Under File names in Set up, you can mark one option of each setting as its **usual** one. Its word and its underscore are then left out of every file name that's shown, copied, downloaded or put in a script, so shop_home_english.png becomes shop_home.png. Instructions and lists of options still give its label. No setting has one until you choose it. The choice is saved with the kit, outlasts a correction of the option's label, and goes if you remove the option.

Every shot still needs a name of its own, so a shot **keeps its full name** in two cases. Set up says how many do, and why.

- Another combination would get the same short name, even one that a rule hides. If Grid and Labels are both Off or On, and Off is usual for both, two shots would be shop_on.png. They stay shop_on_off.png and shop_off_on.png, while shop.png is still short.
- Nothing would be left, because the kit has no name and all of the shot's options are usual.

Check folder goes by the shorter names, and takes a shot's old, longer name for a near miss. A file that doesn't mention some setting is taken to have its usual option only if the rest of its name is accounted for: the kit's name or an earlier one, the options' words, marks such as @2x, (1), v2 and "copy", and a remark after a space, as in "shop_home - Kopie.png". So shop_home@2x.png is a misnamed shop_home.png, but IMG_1.png, shop_home_french.png and a short name with a date are pictures. So is shop_home_edited.png, since "edited" could be an option that you've removed.

If you change the usual option from English to Arabic, shop_home.png becomes the Arabic shot's name. So if you have the English one, you can't keep your shots through that. Clear the choice first, rename your files, and then choose again.

### When an edit changes file names

The page asks before any edit that changes a captured shot's file name: an option's label, the kit's name, the format, the order of the parts, a usual option, a new setting's first option, or removing a setting that has one option. It says how many shots that affects, counting any that a rule now hides.

- **Keep them** leaves them ticked, and then lists each old name beside its new one. Until you close that list, you can copy it, with a tab between the names, or download a script that renames the files. If the format changed, it says instead that the pictures need converting. Keeping isn't offered if a possible or captured shot would get the present name of a different captured one, and the page names one such file.
- **Take them again** unticks just the shots whose names change. They're retakes, so they stay in a shortened run.
- **Cancel** or Escape changes nothing. A reload, or a change in another tab, cancels too.

If the question comes from an entry that you ended with a click, that click doesn't also edit the kit, open a rule or undo anything. A click on Kit or Keyboard shortcuts does open that menu or dialog too, and the question waits.

Your choice doesn't affect your rules. The edit and your choice are one step of Undo, which asks nothing. Nor does an edit that changes no captured shot's name. So correcting a usual option's label leaves its shots ticked, unless they have their full names.

For a new setting, keeping means that your captured and skipped shots had its first option. Keeping also carries ticks and skips over when you remove a setting that has one option. If you don't keep them, or aren't asked since no captured shot's name changes, the skipped shots come up again. Removing a setting that has several options unticks every shot, and removing one that has none loses nothing.

### Which shot a file was meant to be

Check folder guesses from the name of each unexpected file.

- A file that **spells a shot's name** is that shot's, whatever the options are called. It may have marks such as @2x, (1), v2 and "copy", and the kit's earlier name or none. No word counts for two settings.
- A file that has just the kit's name, one or more options' words and such marks is never a picture. If it spells no single shot, as shop_home.png doesn't while Language has no usual option, it's left alone, and the list of unexpected files says so. A copy's number of one or two digits counts as a mark there.
- **A number** only stands for an option in a shot's name that's spelled letter for letter, or after the kit's name with only options and settings' names between, as in "Shop iPad Air iOS 17.png". If the kit has no name, an option has to come first. Any other is taken for a tool's counter. Nor is any part of a date or a time an option, be it a number or a word such as "at" or "PM".
- A file that isn't a .png, .jpg, .jpeg or .webp, such as cart.svg, is never taken for a shot's. It's just unexpected.

### Naming your pictures afterward

You can shoot first, and leave the names to Check folder. Nothing there that names pictures changes a tick, a setting or what the check finds.

- The **waiting shots** are the captured ones that have no file in the listing, exact or misnamed, in the order that you last ticked them. That order survives edits, Undo, reloads and saved files.
- The **pictures** are the unexpected files that the page has no guess for and hasn't left alone, and whose ending is the kit's format, in any case and with .jpeg as .jpg.
- If every picture's name has a date, year first, and a time, they go **by time**, minding AM and PM, with "(2)" after its plain twin. Otherwise, if the names differ only in one number, they go **by number**. There too "a (1).png" follows "a.png". Otherwise they keep **the listing's order**. The page says which it used.
- If it may have misread or missed a time, it says that **the order is in doubt**, and not that they go by time. You still get the table and the script. That's when a name has a second date or time, when some names have times and not all can be read, or when a time from 1 to 12 o'clock has a word beside it that the page doesn't know. Such a word is let pass if every picture has it, and 12 o'clock isn't mixed with an earlier number.
- A table pairs them, first with first. If you dropped or chose the files, it shows each picture, which you can enlarge.
- A captured shot that a rule now hides keeps its place as "No longer needed", and its picture isn't renamed. If a file is already named for it, exactly or nearly, it isn't waiting, and that file is left alone.
- Misnamed files in the kit's format come last in the table, with their guessed names. While several of those resemble one shot, none of them is renamed.
- You can leave out any file or shot in the table, or all that are above it, and put them back. The rest are matched as if those weren't there, until the listing changes. So if you leave out a shot's only misnamed file, that shot waits for a picture.
- If there are both pictures and waiting shots, and their counts differ, you get both counts and the table, but no script. Whenever pictures are left over, the page names the shots that you've retaken whose files are listed, since you have to move the old versions away first.

The **script** is for Mac and Linux, or for Windows, and you run it in the pictures' folder. It skips and names any file that's absent, or whose new name something else has, and says how many it renamed. It takes every character of a name literally. It never overwrites or deletes a file, never gives a picture another format's ending, and changes nothing but the names that you were shown.

These are the limits.

- **The page trusts the order, and can't recognize a picture.** If you took one shot twice and missed another, the counts agree and the names between them are wrong. So they may be if the clock changed as you shot, if your tool reused a number, or if you ticked shots out of order. Drop the files and look before you run the script.
- **A name can't always show whether a number is an option.** If your tool begins with the kit's name, the counter in "Shop 2.png" is taken for an option 2, and so is that in home_2.png if it spells a shot. The other way round, "iPad Air iOS 17.png" is a picture, and so is shop_2.png once the kit has another name, since it looks like img_2.png. A name such as "shop_ipad 17.png" is left alone if it could be either a copy of one shot or another shot.
- It knows AM and PM in English, Chinese, Japanese and Korean, and the Chinese parts of the day, such as 凌晨, 中午 and 晚上. It reads any other time as on a 24-hour clock. **So a 12-hour clock raises no doubt if it has no word for AM or PM,** or has one in mixed case after the time, which is taken for a page's title. A 24-hour clock may raise a needless one, as "um 11.58" and "um 12.01" do.
- **The script for Mac and Linux has only been run on Linux,** with dash and bash, by test/scripts.stet. A change of case alone has been tried once by hand, on an imitation of a disk that ignores case. There the file briefly ends in ".moving".
- **The script for Windows has never been run.** Tests only read its text and check its quoting.
- A script doesn't look in other folders. A pasted name that has a backslash or two spaces in a row is cut short, so the script won't find it. Dropped files keep their whole names.

## Worth knowing

- The page can't see your device. "Your settings now" shows what it believes, and you can correct that. After Undo, Bring back, Untick every shot or opening a file, it gives the doubtful settings in full. Those include any that it had just told you to switch.
- D, S and C still mean Captured, Skip and Copy while the focus is in "Your settings now". To correct a setting there by keyboard, use the arrows, or any other first letter or digit. So 1 to 4 don't change the screen from there. While one of those lists is dropped down, the browser keeps every key for it.
- Times come from your own estimates, and so does a time limit. No clock runs.
- A shot that you ask to retake stays in a shortened run, even past its time limit.
- Correcting an option keeps its rules. Correcting it to another option's label removes it. If you correct it to a list, the first new label is its correction, and the rest are added. Only the very same label counts as the old one, so correcting Cart to `Basket, cart`, with a small c, gives Cart's rules to Basket.
- Typing a list of options does what pasting it does. Once a shot is captured, or if it begins with a correction, it only takes effect when you press Enter or leave the field, and any question waits until then. Such a list is one step of Undo. A label that you open and leave as it was isn't a correction.
- However you leave the field, the whole list counts, with what follows its last comma. After a click, a tap or a drag, it takes effect as you let go. If a right click opens the browser's menu, that may not be until your next click or key, and such a key doesn't change the screen.
- There's no Redo. What Undo takes back is gone for good, and a reload ends Undo's history.
- Removing an option takes it out of your rules, and a rule goes when it loses all that it names of some setting. So it is when you remove a setting, even if you keep your shots. A notice says so. If you type the option again, it's a new one with no rules or ticks, so use Undo to get those back.
- If a saved file has a word that a disk would refuse, or take for another of that setting, it's spelled afresh from its label.
- An emoji is left out of a file name. A word that was saved with an emoji's invisible mark keeps it until you correct that option. A name that Windows keeps for a device gets an underscore, as in aux_.png.
- A file only counts if its name is exactly right, including its case. The folder that it's in is ignored. A listing doesn't always show where a name ends, so "a.png alias" and "latest.png -> a.png" both count as a.png. Nor does it show where one begins, so "notes.txt, a.png" doesn't count.
- A kit may have up to 20,000 combinations before its rules apply. At that size, planning takes a second or two, and each edit of the kit plans again to see which switches still stand. Pairing that many pictures takes about a second, or two or three if one setting has thousands of options.

## Working on it

The page is written in Stet, whose pages are experimental. It has only been tried in Chromium.

    stet run --watch    # serves it at http://127.0.0.1:8080
    stet test           # runs the tests, some of them in Chromium
    stet test --scripts # also runs the rename script on real files
    stet prove          # proves the claims
    stet release        # writes the site to site/dist

The code is in site/src.

| Files | What they hold |
|-|-|
| kit, ruling, losses | A kit, its rules, and what an edit does to them |
| shots, checklist, words, names, readings | The shots that a kit needs, and their file names |
| switches, timing, ordering, pairs, covering, plan | Routes. The searches in ordering and covering only propose, and proved code decides |
| renames | What an edit does to captured shots and their names |
| progress, project, run | What's saved, and the run that follows from it |
| listing, audit, spelling, near_miss | The folder check, and which shot a file was meant to be |
| listed, sequence, matching | Which files are her pictures, their order, and their shots |
| script | The rename script. Its fixed parts are script.sh and script.ps1 |
| gaps, ribbon, shot_list, wording | What the views show, as plain values |
| session, shooting, folder, screens, commands | The page's state |
| app, views/ | The views, with their styles beside them |

It uses Stet's look, icons, tabs, dialogs, menus, toasts, tooltips, shortcuts, MultiSelect, uploads, data_table, sortable, zoomable and undo. Two parts that might have fit were left out. The grid of pairs is a triangular picture with no rows to sort, so it isn't a data_table. A rule is made with checkboxes and not a MultiSelect, so that each setting's options stay in a row of their own.
