# Reviews

## 2027-01-09, at 4e1b2d9

I drove the released page in Chromium, and ran its script for Mac and Linux on real files. Below, "Shop" is the kit named Shop, with Screen (2 s: Home, Cart) and Language (60 s: English, Arabic).

These all went well:

- Fourteen random kits with rules, usual options and shared words, against a separate model: the shots, their names, every pair, and the instructions through skips and reloads.
- Labels in six alphabets, labels with the same spelling, and a label that Windows reserves.
- Two tabs, Ctrl+Z behind a dialog, replacing a kit and getting it back, and a saved file that was cut short.
- `ls -l` and `dir` listings, a listing pasted twice, and a script given quotes, wildcards and a name that was taken.
- 20,000 shots with as many files, and 2,000 options in one setting. No step took over two seconds.

I couldn't run the Windows script, or try a Mac.

### Bugs, worst first

**1. After she corrects a setting, the D key changes that setting to Dark or Desktop, and captures nothing.**

- Input: in the example, press D twice. Under "Your settings now", click Device and choose Tablet. The shot that's up is aurora_home_filled_light_tablet_english.png. Take it, and press D, as the Captured button says.
- Right: that shot is ticked, and Device is still Tablet. At the least, she's told to switch before a Desktop shot. SPEC.md has the instructions start from the settings that she actually has.
- Seen: nothing is ticked, and Device is recorded as Desktop. The page shows "Set Screen to Sign in" and aurora_sign-in_filled_light_desktop_english.png, which looks like the next shot. It doesn't tell her to switch Device, then or after Captured, so she saves tablet pictures under desktop names. Likewise, choosing Light for Theme and pressing D records Dark.

**2. Chinese times in the evening, or just after midnight, are misread, so the script gives pictures the wrong shots' names.**

- Input: in Shop, capture all four. List `截圖 2027-01-09 下午6.58.10.png`, `截圖 2027-01-09 下午6.59.20.png`, `截圖 2027-01-09 晚上7.00.30.png` and `截圖 2027-01-09 晚上7.01.40.png`. 晚上 is the usual PM of the evening in Traditional Chinese.
- Right: they're paired in that order, so the first becomes shop_home_english.png. README.md says that the page "knows AM and PM in English, Chinese, Japanese and Korean".
- Seen: it says that the pictures go by time, and puts the two 晚上 ones first. The script renamed all four wrongly, with the English and Arabic pictures exchanged. It also puts `凌晨1.00.30` (1 AM) before `凌晨12.58.10` (12:58 AM).

**3. A file of a removed option that's a small number is renamed as the usual option's.**

- Input: a kit named Icons has Icon (Home, Cart) and Size (24, 32, 16), with 24 usual. Capture all six, and remove 16. List every file but icons_home.png, which she has lost.
- Right: icons_home_16.png has no guess, as README.md says of shop_home_french.png, and of any word that "could be an option that you've removed". A bare 16 isn't like the marks that it lists.
- Seen: "It may need renaming to icons_home.png", and the script renamed it, so the size 16 picture fills the gap for size 24. icons_cart_16.png is called a second copy of icons_cart.png.

**4. With a usual option, a word that was never the kit's name is taken for an earlier one.**

- Input: in Shop, which has had no other name, make English usual and capture all four. List shop_home.png and shop_cart.png, and the Arabic pictures as a tool that goes by the address names them: example.com_cart.png and example.com_home.png.
- Right: those two are pictures, and are paired with the two waiting Arabic shots, as they are when no option is usual. README.md takes a file to have the usual option only if the rest of its name is "the kit's name or an earlier one", options' words, marks or a remark.
- Seen: both are called second copies of the English files. There's no table and no script, so she can't name them. And with banner_home.png listed in place of shop_home.png, the script renamed the banner to shop_home.png.

### For the owner to decide

README.md allows or admits each of these, but each could hurt her. I saw them all.

- **A lost list of renames leads to a script that exchanges pictures.** In Shop with English usual, capture all four, clear the choice and keep them. Press Escape, which closes the list for good. Check folder takes shop_cart.png and shop_home.png for pictures, in the order that `ls` gives. Its script renamed shop_cart.png to shop_home_english.png, and shop_home.png to shop_cart_english.png. Clearing the choice is a step that README.md recommends.
- **Old files can be ticked off as other shots.** From the same start, make Arabic usual and take them again. Check folder counts the English files as the Arabic shots and offers "Tick them off". It calls the real Arabic files second copies.
- **Replacing the usual option keeps its ticks, with no question.** Correct a usual English to French, and the English pictures are listed as captured French shots. The page can't tell this from the ticket's English to British.
- **A guess can be another shot's picture.** With Device (iPhone 15 Pro, iPhone 15) and no usual option, capture the Pro shots and remove that option. The script renames shop_home_iphone-15-pro.png to shop_home_iphone-15.png, a shot that she never took. With English usual, "shop_home - French.png" becomes shop_home.png.
- **The order can be wrong with no warning of its own.** A 12-hour time in another language puts Vietnamese "1.00.00 CH" (1 PM) before "11.58.00 SA". A counter that wraps puts IMG_0001.png before IMG_9998.png. Each time, all four names in the script were wrong.
- **"Nothing is missing" can be false.** It's said when the files are only in ./old/, and when the listing has "shop_home.png alias", "latest.png -> shop_home.png" or `my  shop_home.png` (two spaces) in place of the file.
- **Removing an option drops its ticks with no question or notice,** unless it's in a rule. After a reload, Undo can't bring them back.
