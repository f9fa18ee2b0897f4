# Screenshot Session Guide

This page is a checklist for taking hundreds of preview images of an interface kit. It leads you through every combination of screen, theme, language and device, in an order that seldom changes the slow settings. It tells you what to switch next and what to call each file, and afterward it checks your folder for gaps.

To open it, run this in the project's folder, and go to http://127.0.0.1:8080.

    stet run --watch

That only serves the page. Everything happens in your browser, which also keeps your kit and your progress. The page has only been tried in Chromium.

## Your first four shots

A first visit opens a large example. Press **Set up your own kit** to start a small one. Later on, **New kit** in the Kit menu does the same.

1. **Set up.** The new kit has two settings. Theme already has the options Light and Dark. Type `Home, Cart` as the options of Screen, and press Enter. Type `Shop` as the kit's name, and press Enter. The page now counts 4 shots.

2. **Plan.** Press **Plan the run**, and leave **Every combination** chosen. When time is short, this is where you choose every pair of options or a time limit.

3. **Capture.** Open **Capture**. Make the switch that it shows, take your screenshot, and press **Captured**. Do that four times.

   | The page says | It gives the name |
   |-|-|
   | Set Theme to Light. Set Screen to Home | shop_home_light.png |
   | Switch Screen from Home to Cart | shop_cart_light.png |
   | Switch Theme from Light to Dark | shop_cart_dark.png |
   | Switch Screen from Cart to Home | shop_home_dark.png |

   You can save each picture under that name. Here, say that you let your screenshot tool name them.

4. **Check folder.** Run `ls -1` in the pictures' folder, open **Check folder**, and paste what it printed.

       IMG_1.png
       IMG_2.png
       IMG_3.png
       IMG_4.png

   The page says "4 missing", since no file has its right name yet. Under **Name your pictures**, it pairs each picture with a shot, in the order that you took them. It can't see what a picture shows, so look the pairs over.

5. **Rename.** Press **Script for Mac and Linux**, put the script in the pictures' folder, and run it there.

       sh rename-pictures.sh

   It prints "Renamed 4 of 4 files." Paste a new listing in place of the old one, and the page says "Nothing is missing".

## What's proved, and what's only tested

Stet's prover has checked these for every input.

- A full run has every possible combination exactly once, and no run has one that your rules forbid.
- No two shots get the same file name.
- The instructions start from the settings that the page has recorded, even after a skip.
- A shortened run names exactly the valid pairs that it leaves uncovered.
- Every edit that would rename a captured shot is noticed.
- A shot is called missing exactly when your run wants it and its name wasn't read from your listing.

These are only tested.

- The page shows those answers, its buttons and keys do what they say, and saving and Undo work.
- The route is quick.
- **A picture gets the right name.** That rests on reading your listing, guessing from names and ordering your pictures, and each of those can go wrong, as the limits below say.
- The script for Mac and Linux renames what it should. The one for Windows has never been run.

The page can't see your device or your pictures, so the proofs are about recorded settings and files' names. Nor do they show that a step never stops with an error.

The rest of this file has the exact rules and limits. **Nothing there is proved unless it's marked *Proved*,** and a proof covers the calculation, not the page around it.

## Setting up a kit

A kit lists your settings, their options, and how long each takes to change. It may have up to 20,000 combinations before its rules apply. At that size, planning takes a second or two, and each edit plans again to see which switches still stand.

### Entering options

- *Proved:* No edit makes a setting list an option twice, and a new option is never mistaken for one that you removed.
- If you type a removed option again, it's a new one with no rules or ticks, so use Undo to get those back.
- Typing a list of options gives the kit that pasting it does. However you leave the field, the whole list counts, with what follows its last comma.
- Once a shot is captured, or if it begins with a correction, a typed list only takes effect when you press Enter or leave the field. Any question waits until then, and the list is one step of Undo. Otherwise each comma adds its option at once, as a step of its own.
- After a click, a tap or a drag, the list takes effect as you let go. If a right click opens the browser's menu, that may not be until your next click or key, and such a key doesn't change the screen.

### Correcting an option

- Click a label to correct it. One that you open and leave as it was isn't a correction.
- *Proved:* An option that you correct to an unused label keeps its rules.
- Correcting it to another option's label removes it.
- If you correct it to a list that lacks its old label, the first new label is its correction, and the rest are added. Case counts here, so correcting Cart to `Basket, cart`, with a small c, gives Cart's rules to Basket.
- One Backspace too many turns a correction into a removal. If you erase the label and press Backspace again, the option goes, with its ticks and its place in your rules.

### Impossible combinations

- *Proved:* A rule forbids just the shots that match every row in which you ticked something. Saving it leaves your other rules in force. The sentence and the count that describe it are only tested.
- *Proved:* Unless you edit a rule, a shot whose options are all still there stays possible or impossible, as it was. Your rules only change when one loses an option, and every such loss is noticed.
- Removing an option takes it out of your rules, and a rule goes when it loses all that it names of some setting. So it is when you remove a setting, even if you keep your shots. A notice says so, and counts the rules.

## File names

- A name has the kit's name, then a word for each setting in the order that you chose, and then your format's ending.
- *Proved:* No two shots of a kit get the same name, even in a kit from a file, and whichever options are usual. Nor do their words differ only in case, or in how accents are stored. That whole names differ on a disk that ignores case in other alphabets is only tested.
- *Proved:* No name is just an ending, such as .png, or one that Windows reserves, such as aux.png. None has a capital from A to Z, an ASCII space or control character, or any of `/ \ : * ? " < > |`.
- A name that Windows reserves gets an underscore, as in aux_.png. Set up warns you of a name that's too long.
- A word has only letters, digits and hyphens. That's checked each time that one is made, and the step would stop with an error if it had anything else. A test puts every Unicode character through that.
- Signs, emoji and invisible characters are left out of a word, and a word that's taken gets a number. So a name can read as another option's. If Galaxy S24+ is listed first, it gets galaxy-s24, and Galaxy S24 gets galaxy-s24-2. So it is with -10 and 10.
- If a saved file has a word that a disk would refuse, or take for another of that setting, it's spelled afresh from its label. A word that was saved with an emoji's invisible mark keeps it until you correct that option.

### Leaving the usual option out

Under File names in Set up, you can mark one option of each setting as its **usual** one. No setting has one until you choose it. With English usual, shop_home_english.png becomes shop_home.png wherever a name is shown, copied, downloaded, checked or put in a script. Instructions and lists of options still give its label.

- *Proved:* A usual option's word is left out, and the other words keep their order. A shot keeps its full name in just two cases.
  - Another combination would get the same short name, even one that a rule hides. If Grid and Labels are both Off or On, and Off is usual for both, two shots would be shop_on.png. They stay shop_on_off.png and shop_off_on.png, while shop.png is still short.
  - Nothing would be left, because the kit has no name and all of the shot's options are usual.
- Set up says how many shots keep their full names, and why.
- Your choice is saved with the kit, and outlasts a correction of the option's label. *Proved:* A removed option is never usual.
- Correcting a usual option's label changes no short name. So its shots stay ticked with no question, unless they have their full names. If you correct English to French, your English pictures count as the French shots.
- If you change the usual option from English to Arabic, shop_home.png becomes the Arabic shot's name. So if you have the English one, you can't keep your shots through that. Clear the choice first, rename your files, and then choose again. If you take them again instead, Check folder counts your old English files as the Arabic shots and offers to tick them off, and calls the real Arabic files second copies.

## Editing a kit after you've begun

### The question about file names

*Proved:* A question is raised exactly when an edit would rename a captured shot, and not for a shot that the edit removes.

Such an edit may be of an option's label, the kit's name, the format, the order of the parts or a usual option. It may also give a new setting its first option, or remove a setting that has just one. The question says how many shots it affects, counting any that a rule now hides.

- **Keep them** leaves them ticked, and then lists each old name beside its new one. You can copy that list, with a tab between the names, or download a script that renames the files. If the format changed, it says instead that the pictures need converting. For a new setting, keeping means that your captured and skipped shots had its first option.
- **Take them again** unticks just the shots whose names change, and makes them retakes.
- **Cancel** or Escape changes nothing. A reload, or a change in another tab, cancels too.

Your choice doesn't affect your rules. The edit and your choice are one step of Undo, which asks nothing.

- Keeping isn't offered if a possible or captured shot would get the present name of a different captured one, and the page names one such file. That doesn't cover the files of an option that you've removed. If you remove Arabic, correct English to Arabic and keep your shots, the script skips your English files, since their new names are taken. Check folder then goes by the old Arabic ones, and says that nothing is missing.
- Done or Escape closes the list of names for good, and Check folder can't always make up for it. After you clear a usual option, it leaves the old, short names alone.
- If the question comes from an entry that you ended with a click, that click doesn't also edit the kit, open a rule or undo anything. But a click on Kit or Keyboard shortcuts opens that menu or dialog too, and the question waits.

### What becomes of your ticks and skips

- *Proved:* A shot stays while all of its options do, or if you remove a setting that has just one. It gains a new setting's first option.
- *Proved:* If you keep your shots, such a shot keeps its tick and its skip. Otherwise its tick lasts if its name is the same, and its skip if its options are, and each shot that's still ticked has the name that it had. A retake stays a retake, and no tick or skip comes from nowhere.
- *Proved:* An edit of just the names leaves your ticks, skips and settings alone, unless you choose to take shots again.
- When you add a setting or remove one that has one option, your skipped shots come up again unless you keep your shots. That's so even if you aren't asked.
- Removing an option drops its shots' ticks, with no question and no notice of that. Removing a setting that has several options unticks every shot, and removing one that has none loses nothing.

## Planning a run

You can choose every combination, every pair of options, or as many pairs as fit in a time limit. Each choice shows what it takes and what it misses. Times come from your own estimates, and so does a time limit. No clock runs.

- *Proved:* On a full run, each possible combination is captured, skipped or still to take. No run, full or shortened, has a shot twice, or one that a rule forbids. The table and the download that list the shots are only tested.
- *Proved:* A pair is named as uncovered exactly when some possible shot has it, and none that's captured or still to take does. A run of every pair only misses one if you've skipped every shot that has it.
- No pair is listed twice, the grid shows each pair's state, and a run of every pair is short.
- A timed run fits its limit, shows no fewer pairs than the start of a full run would, and shows every pair if that run would fit. But a retake stays in a shortened run, even past its time limit.
- The order is a search. On a full run, the slowest setting is put on each of its options just once. On a fresh run with no impossible combinations, no order is quicker. In other cases the route is good, but may not be the best.

## Capturing

D means Captured, S means Skip, and C copies the name. Skip asks which switches you'd already made, and can skip a whole option.

- *Proved:* The instructions go from the recorded settings to the shot, with none missing and none needless. A skip changes only the settings that you said you'd switched.
- *Proved:* Retaking, bringing back and ticking off change just the shots that they're given. Neither correcting a setting nor choosing a goal changes a tick or a skip.
- After any of those, the next route suits the settings that you then have.
- In a shortened run, Bring back may bring up no shot, since others may have covered the skipped one's pairs.

### Your settings now

"Your settings now" shows what the page believes of your device, and you can correct that. A setting that you correct yourself is believed. Only tests show that the record stays true to a device, even if you do something else partway through the instructions.

- *Proved:* Only a capture, a skip or a correction puts a setting on an option, and correcting one setting puts no other on a new option. Undo, an edit or opening a file can at most make one "Not sure".
- D, S and C keep their meanings while the focus is in one of these lists. To correct a setting by keyboard, use the arrows, or any other first letter or digit. So 1 to 4 don't change the screen from there. While a list is dropped down, the browser keeps every key for it.

A setting that's "Not sure" is given in full in the next instructions. The doubt doesn't change which shot comes next. These are the ways that it arises.

- **A switch is withdrawn.** You may already have made the switch that's showing. So its setting becomes "Not sure" when anything but Captured or Skip withdraws it, or changes the option that it leads to. That includes retakes, goals, edits of the kit, the folder check's buttons and correcting another setting, and it holds even where a proved rule here says that a setting stays. A switch that still stands is left as it is. *Proved:* Once the withdrawn switches are "Not sure", the new instructions set up their shot, whichever of the old ones you'd followed. Which steps withdraw one is only tested.
- **You go back.** After Undo, Bring back, Untick every shot or opening a file, the doubtful settings are given in full. Those include any that you'd just been told to switch.
- **An option gets a new label,** which may stand for something else. Unless you keep your shots, its setting becomes "Not sure" if it was on that option or being switched to it, even when nothing is asked. A change of case alone doesn't count. *Proved:* An edit otherwise leaves a setting known while its option is there. What counts as a new label is only tested.

## Undo and saving

- Undo keeps the last 50 steps, and each capture is one. So if you replace your kit and then take 50 shots, it can't bring the old kit back.
- There's no Redo. What Undo takes back is gone for good, and a reload ends Undo's history.
- The Kit menu saves your kit and its progress as a file, and opens one.

## Checking your folder

Paste the output of `ls`, `dir` or `tree`, or drop the files. The page lists what's missing, misnamed or unexpected, and can bring the checklist into line.

- *Proved:* A shot is reported missing exactly when it's wanted, and its name isn't among those read from your listing. A full run wants every possible shot, and a shortened one those that are captured or still to take. The name that was read has to be exactly right, including its case.
- *Proved:* A name that was read is unexpected exactly when it's no possible shot's.

### Reading a listing

A listing doesn't always show where a name begins or ends, so the page can misread one. Then "Nothing is missing" can be false, or the script may not find a file. If you drop the files, the script gets their whole names.

- The folder that a file is in is ignored, so one in ./old/ counts.
- "a.png alias" and "latest.png -> a.png" both count as a.png, but "notes.txt, a.png" doesn't.
- A name is cut short at a backslash or at two spaces in a row, and only what follows counts.
- In the output of `ls -l`, a four-digit number at the start of a name is taken for a year. So "0001 shot.png" is read as shot.png.
- In the output of `ls -s`, the size becomes part of each name. A path that's pasted as a file:// address keeps its %20.
- The columns that plain `ls` prints are read across, though it lists down them. So pictures that keep the listing's order can get the wrong names. Use `ls -1`.

### Which shot a file was meant to be

The page guesses from the name of each unexpected file. A **mark** is something such as @2x, (1), v2 or "copy". A copy's number of one or two digits counts as one too.

- *Proved:* A file gets no guess unless its ending is a format that a kit can have. Reading its ending is only tested. The formats are .png, .jpg, .jpeg and .webp, so cart.svg is just unexpected.
- A file that **spells a shot's name** is that shot's, whatever the options are called. It may have marks, and the kit's earlier name or none. A shot's old, longer name is a near miss of its short one. No word counts for two settings.
- A file that **mentions an option of every setting** can be taken for that shot whatever else it says, as "old shop_cart_arabic.png" is. So if you remove iPhone 15 Pro and keep iPhone 15, shop_home_iphone-15-pro.png is renamed to shop_home_iphone-15.png.
- A file that **doesn't mention some setting** is taken to have its usual option only if the rest of its name is accounted for. The rest may be the kit's name or an earlier one, options' words, marks, and a remark after a space, as in "shop_home - Kopie.png". So shop_home@2x.png is a misnamed shop_home.png, but IMG_1.png, shop_home_french.png and a short name with a date are pictures. So is shop_home_edited.png, since "edited" could be an option that you've removed.
- A file that has **just the kit's name, one or more options' words and marks** is never a picture. If it spells no single shot, as shop_home.png doesn't while Language has no usual option, it's left alone, and the list of unexpected files says so.
- **A number** only stands for an option in a shot's name that's spelled letter for letter, or after the kit's name with only options and settings' names between, as in "Shop iPad Air iOS 17.png". If the kit has no name, an option has to come first. Any other is taken for a tool's counter. Nor is any part of a date or a time an option, be it a number or a word such as "at" or "PM".

These guesses can be wrong.

- The page doesn't remember a kit's earlier names, so any first part that has no option and no number passes for one. With a usual option, banner_home.png is taken for shop_home.png though the kit was never called Banner. So is example.com_home.png, which then can't be paired as a picture.
- A removed option can pass for a copy's number. With size 24 usual and 16 removed, icons_home_16.png is taken for icons_home.png.
- A remark may name an option that the kit lacks. With English usual, "shop_home - French.png" is taken for shop_home.png.
- If your tool begins with the kit's name, the counter in "Shop 2.png" is taken for an option 2, and so is that in home_2.png if it spells a shot. The other way round, "iPad Air iOS 17.png" is a picture, and so is shop_2.png once the kit has another name, since it looks like img_2.png. A name such as "shop_ipad 17.png" is left alone if it could be either a copy of one shot or another shot.

## Naming your pictures afterward

You can shoot first, and leave the names to Check folder. Nothing there that names pictures changes a tick, a setting or what the check finds. Pairing 20,000 pictures takes a second or two.

### Pairing pictures with shots

The **pictures** are the unexpected files that the page has no guess for and hasn't left alone, and whose ending is the kit's format, in any case and with .jpeg as .jpg. The **waiting shots** are the captured ones that have no file in the listing, exact or misnamed, in any format. They're in the order that you last ticked them, which survives edits, Undo, reloads and saved files.

- *Proved:* Pictures are paired, first with first, with the captured shots that no file was found for, less any that you left out. The script is given just those pairs, and each misnamed file that's the only one for its shot. It's given no shot's name twice, no impossible shot's name, and nothing while the counts are found to differ.
- A table shows the pairs. If you dropped or chose the files, it shows each picture, which you can enlarge.
- Misnamed files in the kit's format come last in the table, with their guessed names. One in another format isn't renamed.
- A captured shot that a rule now hides keeps its place as "No longer needed", and its picture isn't renamed. If a file is already named for it, exactly or nearly, that file is left alone.
- The counts differ if there are both pictures and waiting shots, but not as many of each. You then get both counts and the table. Whenever pictures are left over, the page names the shots that you've retaken whose files are listed, since you have to move the old versions away first.
- You can leave out any file or shot in the table, or all that are above it, and put them back. The rest are matched as if those weren't there. So if you leave out a shot's only misnamed file, that shot waits for a picture.
- What you leave out stays out until the listing changes, even if you open another kit. If that has the same shape, its shot in the same place is left out.

### The order of the pictures

- *Proved:* Sorting loses no picture and repeats none.
- If every picture's name has a date, year first, and a time, they go **by time**, with "(2)" after its plain twin. The page knows AM and PM in English, Chinese, Japanese and Korean, and the Chinese parts of the day, such as 凌晨, 中午 and 晚上. It reads any other time as on a 24-hour clock.
- Otherwise, if the names differ only in one number, they go **by number**. There too "a (1).png" follows "a.png".
- Otherwise they keep **the listing's order**. The page says which of the three it used.
- If it may have misread or missed a time, it says that **the order is in doubt**, and not that they go by time. The doubt takes away neither the table nor the script. It arises in three cases.
  - A name has a second date or time, as a page's address may.
  - Some names have times, and not every name has one that can be read.
  - A time from 1 to 12 o'clock has a word beside it that the page doesn't know. Such a word is let pass if every picture has it, and 12 o'clock isn't mixed with an earlier number. So a 24-hour clock may raise a needless doubt, as "um 11.58" and "um 12.01" do.

**The page trusts the order, and can't recognize a picture.** So drop the files and look before you run the script. In each of these cases, pictures can get the wrong names with no warning.

- You took one shot twice and missed another, so the counts agree. Or you ticked shots out of order.
- The clock changed as you shot. Or it's a 12-hour clock with no word for AM or PM, or with one in mixed case after the time, which is taken for a page's title.
- Your tool reused a number, or its counter wrapped, so that IMG_0001.png goes before IMG_9998.png.
- Your first picture has no number, and the others' numbers aren't in brackets. They keep the listing's order, and `ls -1` lists Untitled.png after "Untitled 2.png", and image.png after image-1.png.

### The script

The script is for Mac and Linux, or for Windows. You run it in the pictures' folder, and it doesn't look in any other.

- It never gives a file another format's ending. That's checked as each script is made, and the check is *proved*, apart from reading an ending.
- It never overwrites or deletes a file, and changes nothing but the names that you were shown. It takes every character of a name literally.
- It skips and names any file that's absent, or whose new name something else has, and says how many it renamed.
- **The script for Mac and Linux has only been run on Linux,** with dash and bash, by test/scripts.stet. A change of case alone has been tried once by hand, on an imitation of a disk that ignores case. There the file briefly ends in ".moving".
- **The script for Windows has never been run.** Tests only read its text and check its quoting.

## Working on it

The page is written in Stet, whose pages are experimental.

    stet test           # runs the tests, some of them in Chromium
    stet test --scripts # also runs the rename script on real files
    stet prove          # proves the claims
    stet release        # writes the site to site/dist

The code is in site/src.

| Files | What they hold |
|-|-|
| kit, ruling, losses | A kit, its rules, and what an edit does to them |
| entry | What's partway typed in a field of options |
| shots, checklist, words, names, readings | The shots that a kit needs, and their file names |
| switches, timing, ordering, pairs, covering, plan | Routes. The searches in ordering and covering only propose, and proved code decides |
| renames | What an edit does to captured shots and their names |
| progress, project, run | What's saved, and the run that follows from it |
| listing, kinds, audit, listed | The names in a listing, the folder check, and what each file is |
| near_miss, spelling, mentions, outline, marks | Which shot a file was meant to be. Start at near_miss |
| cut_name, stamps, sequence, matching | The numbers and times in names, the pictures' order, and their shots |
| script | The rename script. Its fixed parts are script.sh and script.ps1 |
| gaps, ribbon, shot_list, wording | What the views show, as plain values |
| session, pending, shooting, folder, screens, commands | The page's state |
| app, views/ | The views, with their styles beside them |

If you add a button, see views/buttons.stet for the two kinds that refuse a stray click. pending.stet says what has to give way to a question.

Two tests run whole sessions on a simulated device, with Undo, edits of the kit and skips of a whole option. project.tests compares each step with a plain model, and following.tests goes by the page's own words. near_miss_confusing_kits.tests draws kits whose labels look like each other, or like marks, times and counters, and checks what becomes of their files. options_typed_or_pasted.tests compares typed lists of options with pasted ones, ending them by keys, clicks, taps and drags. readme.tests follows the example above.

It uses Stet's look, icons, tabs, dialogs, menus, toasts, tooltips, shortcuts, MultiSelect, uploads, data_table, sortable, zoomable and undo. Two parts that might have fit were left out. The grid of pairs is a triangular picture with no rows to sort, so it isn't a data_table. A rule is made with checkboxes and not a MultiSelect, so that each setting's options stay in a row of their own.
