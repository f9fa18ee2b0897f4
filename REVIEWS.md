# Reviews

Four of the bugs below are still open: 3 and 4 of the first review, and 4 and 7 of the second. Of the second's bug 5, an address with a date of its own still misorders the pictures, but the page now says that their order is in doubt. It says so of a 12-hour time in another language too. The other bugs are mended, and the rest of the owner's questions stand.

## 2027-01-09, at 4e1b2d9

I drove the released page in Chromium, and ran its script for Mac and Linux on real files. Below, "Shop" is the kit named Shop, with Screen (2 s: Home, Cart) and Language (60 s: English, Arabic).

These all went well:

- Fourteen random kits with rules, usual options and shared words, against a separate model: the shots, their names, every pair, and the instructions through skips and reloads.
- Labels in six alphabets, labels with the same spelling, and a label that Windows reserves.
- Two tabs, Ctrl+Z behind a dialog, replacing a kit and getting it back, and a saved file that was cut short.
- `ls -l` and `dir` listings, a listing pasted twice, and a script given quotes, wildcards and a name that was taken.
- 20,000 shots with as many files, and 2,000 options in one setting. No step took over two seconds.

I couldn't run the Windows script, or try a Mac.

### Bugs, worst first

**1. After she corrects a setting, the D key changes that setting to Dark or Desktop, and captures nothing.**

- Input: in the example, press D twice. Under "Your settings now", click Device and choose Tablet. The shot that's up is aurora_home_filled_light_tablet_english.png. Take it, and press D, as the Captured button says.
- Right: that shot is ticked, and Device is still Tablet. At the least, she's told to switch before a Desktop shot. SPEC.md has the instructions start from the settings that she actually has.
- Seen: nothing is ticked, and Device is recorded as Desktop. The page shows "Set Screen to Sign in" and aurora_sign-in_filled_light_desktop_english.png, which looks like the next shot. It doesn't tell her to switch Device, then or after Captured, so she saves tablet pictures under desktop names. Likewise, choosing Light for Theme and pressing D records Dark.

**2. Chinese times in the evening, or just after midnight, are misread, so the script gives pictures the wrong shots' names.**

- Input: in Shop, capture all four. List `截圖 2027-01-09 下午6.58.10.png`, `截圖 2027-01-09 下午6.59.20.png`, `截圖 2027-01-09 晚上7.00.30.png` and `截圖 2027-01-09 晚上7.01.40.png`. 晚上 is the usual PM of the evening in Traditional Chinese.
- Right: they're paired in that order, so the first becomes shop_home_english.png. README.md says that the page "knows AM and PM in English, Chinese, Japanese and Korean".
- Seen: it says that the pictures go by time, and puts the two 晚上 ones first. The script renamed all four wrongly, with the English and Arabic pictures exchanged. It also puts `凌晨1.00.30` (1 AM) before `凌晨12.58.10` (12:58 AM).

**3. A file of a removed option that's a small number is renamed as the usual option's.**

- Input: a kit named Icons has Icon (Home, Cart) and Size (24, 32, 16), with 24 usual. Capture all six, and remove 16. List every file but icons_home.png, which she has lost.
- Right: icons_home_16.png has no guess, as README.md says of shop_home_french.png, and of any word that "could be an option that you've removed". A bare 16 isn't like the marks that it lists.
- Seen: "It may need renaming to icons_home.png", and the script renamed it, so the size 16 picture fills the gap for size 24. icons_cart_16.png is called a second copy of icons_cart.png.

**4. With a usual option, a word that was never the kit's name is taken for an earlier one.**

- Input: in Shop, which has had no other name, make English usual and capture all four. List shop_home.png and shop_cart.png, and the Arabic pictures as a tool that goes by the address names them: example.com_cart.png and example.com_home.png.
- Right: those two are pictures, and are paired with the two waiting Arabic shots, as they are when no option is usual. README.md takes a file to have the usual option only if the rest of its name is "the kit's name or an earlier one", options' words, marks or a remark.
- Seen: both are called second copies of the English files. There's no table and no script, so she can't name them. And with banner_home.png listed in place of shop_home.png, the script renamed the banner to shop_home.png.

### For the owner to decide

README.md allows or admits each of these, but each could hurt her. I saw them all.

- **A lost list of renames leads to a script that exchanges pictures.** In Shop with English usual, capture all four, clear the choice and keep them. Press Escape, which closes the list for good. Check folder takes shop_cart.png and shop_home.png for pictures, in the order that `ls` gives. Its script renamed shop_cart.png to shop_home_english.png, and shop_home.png to shop_cart_english.png. Clearing the choice is a step that README.md recommends.
- **Old files can be ticked off as other shots.** From the same start, make Arabic usual and take them again. Check folder counts the English files as the Arabic shots and offers "Tick them off". It calls the real Arabic files second copies.
- **Replacing the usual option keeps its ticks, with no question.** Correct a usual English to French, and the English pictures are listed as captured French shots. The page can't tell this from the ticket's English to British.
- **A guess can be another shot's picture.** With Device (iPhone 15 Pro, iPhone 15) and no usual option, capture the Pro shots and remove that option. The script renames shop_home_iphone-15-pro.png to shop_home_iphone-15.png, a shot that she never took. With English usual, "shop_home - French.png" becomes shop_home.png.
- **The order can be wrong with no warning of its own.** A 12-hour time in another language puts Vietnamese "1.00.00 CH" (1 PM) before "11.58.00 SA". A counter that wraps puts IMG_0001.png before IMG_9998.png. Each time, all four names in the script were wrong.
- **"Nothing is missing" can be false.** It's said when the files are only in ./old/, and when the listing has "shop_home.png alias", "latest.png -> shop_home.png" or `my  shop_home.png` (two spaces) in place of the file.
- **Removing an option drops its ticks with no question or notice,** unless it's in a rule. After a reload, Undo can't bring them back.

## 2027-01-09, at 27a98a7

This review looked where the one above didn't, and doesn't repeat what that found. The code is the same, and so is "Shop". I drove the released page in Chromium with real keys and clicks. For pictures I made real files that each held their shot's name, listed them with `ls`, ran the script for Mac and Linux, and looked at which name each one got.

These all went well:

- Correcting an option and then pressing Escape, holding Backspace or clicking another. Pasted lines, Japanese typed through an input method, times that aren't valid, and clicking or tapping Undo in the middle of an entry.
- Keys behind the Kit menu and the dialogs, double clicks on Skip and Keep them, and "Copy each name for me".
- A timed run and "Another 10 min", adding and removing a rule that hides a captured shot, and two saved files that differ only in the order of their ticks.
- The CSV, with labels that look like formulas. Dropped files, a window 375 pixels wide, and storage that's full or damaged, which she's told of.
- Every pair and a time limit in seven kits of up to 20,000 shots. The slowest step was opening Plan with two settings of 141 options, at under five seconds.

I couldn't run the Windows script, or try a Mac.

### Bugs, worst first

**1. The time or counter in a screenshot's name is taken for an option that's a number, so the script exchanges pictures.**

- Input: a kit named Shop has Device (60 s: iPhone 15, iPad Air) and iOS (20 s: 18, 17). Capture all four, and list these, which were taken in this order:

      Simulator Screenshot - iPhone 15 - 2027-01-09 at 10.15.02.png
      Simulator Screenshot - iPhone 15 - 2027-01-09 at 10.15.40.png
      Simulator Screenshot - iPad Air - 2027-01-09 at 10.16.31.png
      Simulator Screenshot - iPad Air - 2027-01-09 at 10.17.05.png

- Right: all four are pictures and go by time, so the third becomes shop_ipad-air_17.png and the last shop_ipad-air_18.png. No name says which iOS it shows, and README.md lets her leave the names to her tool.
- Seen: the last "may need renaming to shop_ipad-air_17.png", since it was taken at 10.17. The counts still agree, and the script exchanged the two iPad pictures. It does so with 18 usual, too.
- Also: with just Step (1, 2, 3, 4) and IMG_2.png to IMG_5.png, all four got wrong names. With just Slide (1 to 12), twelve screenshots taken from 10.20 to 10.31 all resemble slide 10, and "There's nothing to rename."

**2. When two settings share a word, files that spell out their shots are given other shots' names.**

- Input: a kit named Shop has Grid (2 s: Off, On) and Labels (60 s: Off, On), and no usual option. Capture all four. List shop_off_off@2x.png, shop_off_on@2x.png, shop_on_off@2x.png and shop_on_on@2x.png.
- Right: each just loses its @2x. Each has its shot's whole name, and README.md gives this very kit as an example.
- Seen: the middle two are taken for pictures. The script renamed shop_off_on@2x.png to shop_on_off.png, and shop_on_off@2x.png to shop_off_on.png. It exchanges them too if she renames the kit to Store, keeps her shots and lists the old files.
- Also: with Device (60 s: iPad, iPad Pro) and Plan (2 s: Free, Pro), capture two shots, and list shop_ipad_free.png and shop_ipad_pro@2x.png. The script renamed the second to shop_ipad-pro_pro.png, a shot that she never took. It should be shop_ipad_pro.png.

**3. Once a shot is captured, typing "Light, Dark" into a new setting loses Light.**

- Input: in Shop, capture all four. Add a setting named Theme, type `Light, Dark` as its options, a key at a time, and press Enter.
- Right: Theme has both, and she's asked whether her shots had Light. That's what pasting the same text does, and typing it adds both when nothing is captured.
- Seen: the question comes up at the comma, and the space that she types next cancels it. She's then asked about Dark. After Keep them, Theme has only Dark, the kit still has four shots, all ticked, and the script renamed her light pictures to shop_home_english_dark.png and so on. `Light, Dark, Contrast` leaves only Contrast, and `Light,Dark` leaves nothing.

**4. The columns that plain `ls` prints are read across, so pictures that keep the listing's order get wrong names.**

- Input: in Shop, capture all four, and paste what `ls` prints in a terminal that's 80 wide:

      'Capture 09-01-2027 10.15.02.png'  'Capture 09-01-2027 10.16.31.png'
      'Capture 09-01-2027 10.15.40.png'  'Capture 09-01-2027 10.17.05.png'

- Right: `ls` lists down each column, so 10.15.40 is second, and becomes shop_cart_english.png. The page asks for the output of `ls`, and with `ls -1` it names the same folder correctly.
- Seen: "The pictures keep the listing's order", but 10.16.31 is second. The script exchanged the English and Arabic pictures of Cart.

**5. Some names that have a date, year first, and a time are put out of order, though the page says that they go by time.**

- Input: in Shop, capture all four, and list one of these sets. Each is in the order that it was taken.
  - A window's size after the date: `Shot 2027-01-09 1440x900 10.15.02.png`, the same at 10.15.40, and then `Shot 2027-01-09 1024x768 10.16.31.png`, and the same at 10.17.05.
  - A date written in Korean: `스크린샷 2027년 1월 9일 오전 11.58.10.png`, and the same with `오전 11.59.20`, `오후 1.00.30` and `오후 1.01.40`. Likewise in Chinese, as in `截屏 2027年1月9日 下午1.00.30.png`. Unlike the times in bug 2 above, these have words for AM and PM that the page does read after 2027-01-09.
  - A page's address that has a date of its own: `screencapture-localhost-3000-blog-2026-11-05-hello-2027-01-09-10_15_02.png`, two of `blog-2026-03-02-sale` at 10_15_40 and 10_16_31, and the first page again at 10_17_05.
- Right: they're paired in that order. README.md says that such names "go by time, minding AM and PM".
- Seen: the 1024x768 pictures come first, and so do the afternoon's, and the sale page's. The script gave wrong names to all four, all four, and three.

**6. A correction that's pasted with a comma in it unticks her shots with no question.**

- Input: in Shop, capture all four. In Set up, click English to correct it, select its text, and paste `English (US, formal)`.
- Right: she's asked, or at least told. README.md says that the page "asks before any edit that changes a captured shot's file name", and lists an option's label first. The only correction that it says removes an option is one to another option's label.
- Seen: English is removed, "English (US" and "formal)" are added, and both English ticks go with no notice. `English US, English UK` does the same. After a reload, Undo can't bring them back.

**7. `ls -l` loses a four-digit number from the start of a name.**

- Input: in Shop, capture all four, and paste `ls -l` of "0001 shot.png" to "0004 shot.png". A line is `-rw-r--r-- 1 ada ada 21 Jan  8 09:20 0001 shot.png`.
- Right: there are four pictures, which go by number, as "1 shot.png" to "4 shot.png" do. README.md says that a pasted name is cut short if it has a backslash or two spaces in a row, and these have neither.
- Seen: one file, shot.png, and "You have 1 picture for 4 shots". In the same way, "0001 shop_home_english.png" counts as that shot's file, though only an exact name should.

### For the owner to decide

I saw each of these. README.md allows it or doesn't say, but each could hurt her.

- **Bring back can bring nothing back.** In the example, choose Every pair, skip the first shot, finish, and press "Bring back 1 skipped". The button goes, and it's still "That's a wrap", since other shots covered those pairs. Skip had said "You can bring skipped shots back at any time."
- **One Backspace too many turns a correction into a removal.** Click Home to correct it, press Backspace five times, type Feed, and press Enter. Home's ticks and rules go, and she isn't asked as she would be after four. Only a lost rule gets a notice.
- **A kept shot can take a removed option's old file.** In Shop, capture all four, remove Arabic, correct English to Arabic, and keep them. The script skips both files, since their new names are taken. Check folder then says "Nothing is missing", going by the pictures that she had dropped from the kit.
- **A first picture with no number goes last.** `ls -1` lists Untitled.png after "Untitled 2.png" to "Untitled 4.png", and image.png after image-1.png to image-3.png. They keep the listing's order, and all four names in the script were wrong. Only the form "a (1).png" is known to follow a.png.
- **A sign is dropped from a name, which then reads as another option's.** With Device (Galaxy S24+, Galaxy S24), the S24+ gets shop_home_galaxy-s24.png, and the S24 gets shop_home_galaxy-s24-2.png. So it is with -10 and 10.
- **Undo keeps just 50 steps, and each capture is one.** README.md doesn't say so. After she replaces her kit and takes 50 shots, Undo can't bring the old one back.
- **A shot that's left out of the pairing stays left out in another kit.** Leave out Shop's first shot, open a kit of the same shape, and capture it. Until the listing changes, that kit's first shot is left out too, and the pictures are paired with the rest.
- **Two more kinds of listing give a script that finds no file.** With `ls -s`, the size becomes part of each name, and every file is reported missing. Paths that are pasted as file:// addresses keep their %20.
