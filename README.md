# Narration Waveform Checker

This web page helps an apprentice audio editor to check a narrated chapter before it's sent to a publisher, and to learn to spot its faults by eye. It draws the recording as a waveform that zooms down to single samples, divides it into phrases and pauses, and measures its background noise. Then it lists the faults that it finds, and says whether the chapter is ready to send.

It finds five kinds of fault, and calls each one that it lists a *finding*:

- *Clipping* is a peak that was too loud to record, and so is stuck at the highest value.
- A *flat top* is a peak that's cut off lower down, as when clipped audio has been turned down.
- A *click* is a short, sharp sound, such as a mouth makes.
- A *likely splice* is a sudden change in the background hiss, which suggests that two takes were joined there.
- *Digital silence* is a stretch of pure zeros, which no real room gives.

The page runs in your browser, and has no server. Nothing is uploaded, and it saves only the limits that you set for your publisher.

## Check a chapter

You need Stet, Node 22.15 or later, and Chromium. Stet's pages are experimental, and this one hasn't been tried in any other browser.

1. Run `stet run` in this folder, and open http://127.0.0.1:8080. The page starts with a worked example, which is a minute of made-up narration with six faults in it.
2. Read the verdict above the waveform, which says "Not ready". Pick a finding in the list to see it up close.
3. Press Export, and then "Copy as text". Paste that anywhere, and you get this:

```text
Not ready. 3 of 8 lines don’t pass: Peak, Background noise, Open findings.
RMS: −22.2 dBFS. Limit: −23 to −18 dBFS. Pass.
Peak: 0.0 dBFS. Limit: at most −3 dBFS. Fail.
Background noise: −56.1 dBFS. Limit: at most −60 dBFS. Fail.
Head: 0.76 s. Limit: 0.5 to 1 s. Pass.
Tail: 1.14 s. Limit: 1 to 5 s. Pass.
Longest gap: 1.23 s. Limit: at most 3 s. Pass.
DC offset: No notice. Limit: no notice. Pass.
Open findings: 6. Limit: none. Fail.
No gain helps: the peak and the noise can’t pass while the RMS does.

0:04.770  Clipping. Stuck at full scale. Samples 114,487–114,497.
0:16.475  Digital silence. Every sample is exactly zero. Samples 395,411–400,690.
0:25.983  Likely splice. Hiss rises by 13 dB. Sample 623,615.
0:47.533  Click. Far sharper than the sound around it. Samples 1,140,806–1,140,807.
0:51.899  Flat top. Cut flat below full scale. Samples 1,245,585–1,245,592.
0:55.709  Likely splice. Hiss falls by 13 dB. Sample 1,337,037.
```

Levels are in dBFS, where 0 is the loudest that a file can hold, and RMS is the average level. The head and the tail are the waits before the first word and after the last. A DC offset means that the wave isn't centered on zero. A finding is open until you accept it as harmless.

To check your own chapter, press "Open WAV", or drop the file on the page.

## What's proved, and what's only tested

Stet proves these for every recording:

- Every sample is in exactly one phrase or pause.
- Background noise is measured only inside pauses. It leaves out digital silence, and each click and breath that was found.
- Each run of clipping, each flat top and each digital silence is listed exactly once, with its exact first and last sample.
- The head, the tail and the gaps are just the stretches that have no word in them, by the page's rule for a word.
- The verdict is "Ready to send" exactly when all eight of its figures are within their limits. If it advises turning the chapter up or down, that's the smallest change that brings the levels, as shown, within theirs.

The rest is only tested. That includes reading a file or a paste, turning sums into decibels, and all that the page shows, exports or scores. So is finding the splices, the breaths and the very shortest clicks. Those checks and the one for mouth clicks have only been tried on made-up audio, so treat what they find as places to look. [Some sounds can fool them](#sounds-that-can-fool-it), and [the table near the end](#the-proofs-rule-by-rule) says just where each proof stops.

## Using the page

- **Look around.** The wheel or a pinch zooms, the overview scrolls, and Height magnifies the hiss. The bottom lane shows the level down to −100 dBFS, and marks where the noise was measured. Play plays for 15 minutes at most, and Keys lists the shortcuts.
- **Select.** Drag to select and read the level, double-click or press Enter to select a whole phrase, or click to read one sample. A selection snaps to *zero crossings*, where the wave changes sign or touches zero, or the recording starts or ends. Snapping can be turned off.
- **Go to a finding.** Pick it in the list, or by its *flag*, which is its marker above the waveform. The list scrolls to its row however it was reached, and again when it's sorted or its tab is opened.
  - No flag overlaps another, on a screen of any width. Crowded findings of one kind share a flag. Those of different kinds keep their own, which move aside to make room, as does one at an edge.
  - There's no limit to how far. So on a phone, with 10 minutes in view, a flag can stand over a minute from its finding, and several findings may have none of their own.
- **Accept a finding,** or reopen it, by its button or by A and R. With Shift, those keys take all that start in the selection, and there are buttons for that too. It stays in the list and on the waveform, marked. A shared flag is marked only if its findings are all accepted, and otherwise leads to the first that's open. Another recording starts afresh, and the page asks before that or a reload would lose accepted findings.
- **Change a limit.** Levels go from −100 to 0 in steps of 0.1, and times from 0 to 60 in steps of 0.01. A change counts at Enter, or on leaving its field. Anything else, or a lower limit above its upper, is refused with the reason, and the old limit stands. Limits outlast a reload and are shared by the browser's tabs. Reset restores the defaults, and the page starts with those if what was saved can't be read.
- **Export** gives the timed list as text, a spreadsheet or Audacity labels. The text begins with the verdict, its notes, its lines, each gap that's too long with its length and time, and any gain advice. It can be copied even with no findings, though the other two need some. There and in the labels, an accepted finding ends with " (accepted)". The spreadsheet's last column, "status", is "open" or "accepted".
- **Practice** makes a new take of 1, 3 or 10 minutes. Mark the faults that you see, and then get a score. A mark counts if it's of the right kind and within a quarter of a second. Until the marks are checked, the findings and the verdict are hidden, and nothing can be accepted, exported or chosen for the noise. None of that ever changes a score. The page asks before a reload or another recording would lose unchecked marks.

## The rules

SPEC.md leaves most of these open, so they're this page's choices. The examples are for a voice at −20 dBFS over hiss at −65.

### What it reads

- **A WAV file** can have up to 320 MB, and one that large takes up to about half a minute to open. It has to be 16, 24 or 32-bit, and from 8,000 to 192,000 Hz. It's refused if it's RF64, has a NaN in it or has padding between its samples, or if its header says that it has no samples, even if it has some. Only its first channel is read, so a fault in the second isn't seen.
- **A file is cut short** if it has fewer whole samples than its header states, as a failed copy does. It's opened and checked, but it's never ready. A header that claims over 2,000,000,000 bytes of samples, as streaming recorders write, states no length, so such a file gets no warning even if it was cut.
- **A paste** is one list of numbers. It's refused if it looks like two columns or like decimal commas, with the advice to use decimal points and one column:
  - It has several lines of numbers, and each has exactly two. Lines with no numbers don't count.
  - Or it has a comma between two digits, and its spaces, tabs, semicolons or line ends cut it into several pieces, none of which has more than one comma. Empty pieces don't count.
  - So a list that's wrapped in pairs is refused too. Three columns are read as one list, and so are "0,5" alone and "0,5, 0,25".
- **Samples** are 16-bit, and are counted from 0. Pasted decimals and deeper files are rounded to that, but never to zero, so noise at −110 dBFS reads −90. A float over full scale in a file is cut to full scale, and so is listed as clipping though the file still has its peak. Every figure goes by these samples. So a float file that peaks at +3 dBFS is advised −3.0 dB, which isn't enough, and one with noise under −90 dBFS may be told that no gain helps when one would.

### Phrases, pauses and speech

- **A frame** is 10 ms, and is either quiet or loud. The last one may be shorter, and is loud only if the last 10 ms are too, so a high sample of hiss there isn't a phrase. All such lengths are rounded down to whole samples.
- **Quiet** follows the recording's own levels, so a narration keeps its phrases when it's turned up or down, apart from rounding. It's the bottom third of the way from the hiss to the loud voice, and anything 26 dB or more below the usual voice. A voice has to stand 15 dB above the hiss, or about 8 dB if it has a pitch. If nothing does, the recording is taken to be all one sound, which is quiet below −38 dBFS.
- **A noisier take** raises that threshold to 5 dB above its own hiss, if it isn't there already. The hiss has to have no pitch, and hold steady for 300 ms both before and after a sound that's 15 dB louder, with nothing 4 dB quieter in between. That sound can last up to 29.5 s, or at best 29.6 s, so a take whose phrases are all longer raises nothing. There's one threshold for the whole recording, so a very noisy take can also split the other takes' phrases at their softest sounds.
- **A pause** is at least 200 ms of quiet, or any quiet at either end of the recording. The rest is **phrases**. A loud sound is always in a phrase if it lasts 25 ms, or is at an end. A shorter one is **a burst**, which doesn't split a pause, but doesn't count toward its 200 ms.
- **A word** is any unbroken loud sound that holds for 100 ms. It holds if it has ten frames in a row whose last five have at least half the RMS of the first five. A sound of 40 ms or more that's within 20 ms of it, as a consonant is, is part of the word.
- **Speech** starts and ends with a word, and **a gap** is 200 ms or more between two words. Any other sound is timed as part of the head, the tail or a gap. So a click, its ringing or a row of ticks can't end the head or split a gap, even if it's a phrase or joins one.

### Findings

- **Clipping** is a run of 2 or more samples at full scale, which is 32,767, −32,767 or −32,768. A run that jumps straight from one side to the other is one run. A loud word may have several runs, and each is a finding.
- **Digital silence** is a run of 32 or more zeros.
- **A flat top** is 5 or more equal samples at a peak that's above −24 dBFS and below full scale. On each side, the wave has to turn toward zero at once, and fall by 32 or more within two samples. So the round peak of a slow hum isn't one, and nor is a top that's cut off by an end of the recording.
  - Under dither, it may also be 7 or more samples in a row that are all within 2 of their tallest, which is in that same range. The wave then has to fall from the tallest by more than 2 at once, and by 32 or more within two samples. If that overlaps a top of equal samples, only the equal ones are listed.
  - So stronger dither is missed, and so are shorter or gentler tops, such as a lightly cut 100 Hz peak at 192,000 Hz. A pure tone over smooth hiss can get one by chance.
- **A click** is a mouth click or a spike.
  - **A mouth click** is a sound outside the speech that lasts up to 20 ms, peaks above −60 dBFS, and is at least four times as high as anything else within 100 ms of it. The recording has to have 20 ms of something else to compare it with. It's listed even if it's loud enough to be a phrase, or to join that of a word that's less than 200 ms away.
  - It's one finding however it rings, and that covers its tall part, which is about as long as it stays over a quarter of its peak. If it's clipped or has a flat top, it's listed as that and not also as a click. Whatever fits in the same 20 ms is one sound, so a spike there is part of that one finding.
  - **A spike** can be anywhere, even in a word, but has to die down within about 1 ms. It bends the wave at least four times as sharply as anything else from 1 to 20 ms away, and half as much again as any step between two samples there. It also has to bend it as much as a lone sample of 300 does, which is about −41 dBFS. A spike of one sample is listed at just that sample, unless it's beside a mouth click in the same 20 ms.
- **A likely splice** is a step of 4 dB or more between two steady stretches of room tone, which is defined next, in their level or their treble. Each stretch is five readings of 25 ms, which may differ by half of the step. If the step is under a phrase or a breath, the finding spans it. Its note gives the step in level, and says brighter or duller only if that's under 4 dB and over 2 dB from the treble's.

### Background noise

- **Room tone** is a pause without its first and last 50 ms, and without the breaths, bursts, clicks, clipping, flat tops and digital silence in it. **The background noise** is its unweighted RMS level, where a full-scale square wave is 0 dBFS. Each pause has its own figure too.
- **A click** takes 1 ms on each side out of the room tone, in place of the whole frame that it starts in. A mouth click also takes its **ringing**, which is all that stands twice as high as the room's own peaks within 100 ms, and 20 ms more on each side unless that's over in 0.5 ms.
- **A breath** is a swell in a pause that lasts up to a second, not counting any fault in it, and averages 4 dB above the hiss on both sides of it over 100 ms, in its level or its treble. It stays part of its pause, but takes 25 ms on each side out of the room tone with it. The soft end of a word is left out in the same way. Beside digital silence there may be no hiss, so a sound of up to a second there is also compared with its own two ends.
- **A patch** is hiss that starts at once, holds level for 200 ms and stops at once. It's not a breath, but room tone between two splices. It's enough if its treble does that, since the level of dull hiss wavers. "At once" means that it jumps by 3 dB or more wherever there's hiss beside it, and that its first and last 25 ms average four fifths of its height and are within 2 dB of it. If only its level rises, they also have to be within 0.75 dB of its middle in the treble. A breath on a patch that's too dull to move the treble is left out by itself, and the patch keeps its splices.
- **A gated pause** has more digital silence than room tone. There, or throughout a recording if most of its pauses are gated, a stretch counts as room tone only if it lasts 300 ms. If none does, the noise is Unknown.
- **A chosen stretch** can give the noise in place of the whole recording. Select it, and press "Take the noise from here" or T. "Use the whole recording", or W, goes back.
  - The summary, the verdict's noise line, the gain advice and the copied text all go by it, and the summary gives its start and end.
  - Only its room tone is measured, and the summary says how much that was. A stretch, unlike a pause or the whole recording, needs 300 ms of it in all. Otherwise the page says that there's too little, or none, and the noise is Unknown.
  - A selection of under half a second, as it's snapped, is refused with the reason, and the old figure stands.
  - It stays marked on the waveform, whatever is selected later, until another replaces it or the whole recording is used. Another recording or a reload forgets it, without asking.
- **A DC offset** is the mean of all the room tone, whatever stretch is chosen, or of the whole recording if there's no room tone. It gets a notice under the summary if those samples make at least a second, and their mean is at least 2 from zero and at least a third of their RMS. If there's room tone, the notice also gives the noise about the exact mean, or says that nothing else is there. The offset isn't taken out, and isn't a finding. So the phrases, the figures and the findings all include it, and a large one makes the whole recording one phrase.

### The verdict

The verdict is under the summary, and its eight lines are under the editor. It's "Ready to send" when all eight pass. Otherwise it's "Not ready", and counts the lines that fail or are Unknown.

| Line | Default limit | It's Unknown if |
|-|-|-|
| RMS of the whole recording | −23 to −18 dBFS | every sample is zero |
| Peak | at most −3 dBFS | every sample is zero |
| Background noise | at most −60 dBFS | the summary says so |
| Head, before the first speech | 0.5 to 1 s | there's no speech |
| Tail, after the last speech | 1 to 5 s | there's no speech, or the file is cut short |
| Longest gap, or 0 if there's none | at most 3 s | there's no speech |
| DC offset | no notice | |
| Open findings | none | |

- **Figures** are rounded to 0.1 dB or 0.01 s, with halves going away from zero, and are judged as shown. One that's on its limit passes.
- **Its notes** come in this order, when they apply: that the file is cut short, with both lengths; that only the first of its channels was checked; and that the noise is from a chosen stretch, with its start and end.
- **Each gap that's too long** as shown is listed. Picking one, or the head or the tail, selects it and flies there. Picking the peak flies to the first sample that's as high as any.
- **A gain** is advised if the RMS, peak or noise fails. It's the smallest, up or down in steps of 0.1 dB, that brings all three figures as shown within their limits. If none does, the page names whichever of the peak and the noise can't pass while the RMS does. Unknown noise is left out of this. The page never changes the samples.

### Sounds that can fool it

The rules go by a sound's height, length and shape, which can't always tell a click from a consonant, or a breath from a patch. The page gives no warning in these cases, so a chapter can be "Ready to send" in spite of them.

**Taken for speech,** which can pass a gap that's too long:

- Any loud sound that holds is a word, even if it starts with a listed spike. So is a thump that takes over about 35 ms to fall by half, or a breath at −40 dBFS.
- So is a loud hum, or loud hiss that no phrase is spoken over, as when just one pause is filled with hiss at −42 dBFS. Its splices are missed too.
- In a recording with no voice, any sound that stands 15 dB above the hiss is a phrase. So is any hum in a recording of room tone that has a dropout.
- A click that touches a word is part of it, as is one that rings to within 20 ms of it.

**Not taken for speech:**

- A word of under 100 ms isn't timed as speech, and nor is a last "t" that comes after a stop of over 20 ms.
- A second voice that's 26 dB softer is taken for a pause. Room tone may have a pitch, as a room's hum does, so such a voice at −48 dBFS that lasts 1.5 s is measured as noise, and listed as two splices.
- If a soft voice stands under 15 dB above its hiss, a far louder click can raise the threshold for quiet over it, and the times are then Unknown.

**Clicks that are missed, or aren't clicks:**

- Unless it's a spike, a click is missed if it's in speech, or isn't four times as high as the speech, the hiss's peaks, a hum, a breath or another click within 100 ms. A faint one that's missed is measured as noise.
- So two like clicks that are 20 to 100 ms apart hide each other. A loud rattle with 200 ms of quiet in all is a pause, and can be neither listed nor measured as noise. Dense crackle can become a phrase with no finding.
- Any other sound that fits the rule is listed as a click, such as a tap, or a scrap that a gate lets through.

**Taken for a breath,** and so neither a splice nor noise:

- A patch that raises the level or the treble by only 4 to 7 dB sometimes is. From 4.5 dB, that's under 1 in 100 at 16,000 Hz or more, and about 1 in 40 at 8,000 Hz. So, at times, is a patch of rumble that raises the treble by less than 4 dB.
- So is a short patch that's faded in and out, or has a loud hum on it, or a breath that moves the treble. A duller breath that runs 100 ms or more beyond a patch can hide it too.
- So is a pickup, which is a line that was recorded again, if it hums and fills just one short pause.
- So are the surges of a deep rumble, whose noise can then read about 1 dB low.

**Breaths that are taken for room tone,** and may be listed as splices:

- One that's longer or fainter than the rule allows is, and so is one that's cut off by an end of the recording. One of 1.2 s, or one that's cut off, adds 1 to 2 dB to the noise, and one of 2 s adds 7 dB.
- One of about 300 ms or less can pass for a patch by chance, if it's faint and fills its pause, or swells within about 70 ms. That's rare, unless the pauses on both sides are filled with breaths too, which leaves no hiss to compare it with.

**Other splices and noise that are misjudged:**

- A small step in the hiss can be missed by chance, most of all at 8,000 Hz, and so can one within 200 ms of an end of the recording.
- A noisy pickup that's cut tightly, with 150 ms or less of its hiss on each side of its phrase, can be missed, and its hiss then isn't measured.
- In a gated pause, real hiss of under 300 ms is passed over, and a faint word that runs on for longer, such as 400 ms, is measured as noise.
- Silence that was saved with dither isn't digital silence, but room tone. So a noisy take that was gated and then dithered passes at about −96 dBFS.

## The proofs, rule by rule

These are the rules that must always hold. Three things are true of every row:

- **The proofs run from the samples as they were read to the figures that the page is given.** The tests of what it does with them use answers that were worked out by hand. They follow the playhead, but nothing tests the sound itself.
- **Finding spikes, splices and breaths** is tested on small signals, on both sides of their limits, and on generated takes, where the checker has to find every hidden fault and nothing else.
- **The proofs hold for any check that finishes.** That a check never panics is only tested. They need each frame's level to be from −200 to 0 dBFS, which is checked as the page runs.

| Rule | Proved | Only tested |
|-|-|-|
| Phrases and pauses cover every sample exactly once. | There's no gap or overlap, and the two take turns. | |
| A pause is 200 ms of quiet. | Each pause has 200 ms of quiet or is at an end, and has nothing loud in it but bursts. Every such gap is in a pause. | |
| Quiet follows the recording's own levels. | The threshold for quiet is either −38 dBFS, or has some of the recording on each side of it. A recording that stays above −38 dBFS for 25 ms is never all one pause. | That the threshold follows the levels and is above each take's hiss. That turning a narration down by up to 20 dB doesn't move its phrases. |
| Background noise is measured only inside pauses. | Each sample of room tone counts once, and nothing else does. Room tone is in a pause, and has no digital silence, and no loud frame unless a click starts there. A pause of 400 ms with no fault, breath, burst or ringing is always measured. A pause's own figure comes from just its room tone, and all of it. | |
| A DC offset is pointed out. | There's a notice exactly when its rule says. Its offset is the samples' mean, to the nearest whole number. | The noise that would be left without it. |
| A gate's scraps aren't noise. | A piece of room tone is left out exactly when it's under 300 ms, and its pause is gated or most pauses are. | |
| A breath is a short swell in a pause, and is neither noise nor a splice. | No sample of a breath that was found is added to the noise, and no splice starts or ends in one. Each is inside one pause, and never runs for more than 1.05 s without a fault. Part of it stands 4 dB above some of the pauses' sound on each side. | That every breath is found, whether it's duller or brighter than its room. Measuring the level and the treble, which nearby sound it's compared with, just where it ends, and telling it from two splices. |
| Digital silence is reported separately. | Each run is exactly one silence finding, and there are no others. | |
| A run stuck at full scale is one finding, with its exact first and last sample. | Each run is exactly one clipping finding, and there are no others. No click, flat top or silence overlaps one, though a splice's range may span it. | |
| A flat top is one finding too, with or without dither. | Each is exactly one finding, with its exact ends, and there are no others. No click overlaps one. | |
| A mouth click is listed, and never as two clicks. | Each one is listed as exactly one click, or else there's clipping or a flat top within 20 ms. If it's clipped or has a flat top, it has no click. This leaves out any that's in speech. | That hiss, breaths and other sounds give no clicks. Just where the finding starts and ends. |
| A click isn't noise. | No sample of a listed click is room tone. Nor is any part of a mouth click that's over half of its peak, however it's listed. What's left out as ringing is within 120 ms of a mouth click. | That the fainter ringing is left out too, and little else. |
| Selections snap to zero crossings, and show their level. | Snapping moves each end to its nearest crossing. The peak and the sum of squares of any selection are exact. | What counts as a crossing, and turning a drag into a selection. |
| The findings are a timed list. | They're in order of time, and inside the recording. | |
| It's "Ready to send" exactly when every line passes. | That holds for any figures and limits. A line passes exactly when its rounded figure is within its limit, so Unknown never does. | That the RMS and peak figures are those of the recording, and that the verdict is given your limits and the count of open findings. |
| A file that's cut short is never "Ready to send". | That holds for any figures, limits and accepted findings. Its tail is Unknown, and there are words to warn of it. | Telling from the header that it's cut short, passing that to the verdict, and showing the words with the right lengths. |
| The head, the tail and the gaps go by speech. | They're just the stretches that have no word in them, with their exact ends, and are timed to the nearest 0.01 s. The gaps that are listed are just those over the limit. | That what the rule calls a word is one. |
| A listed click that stands alone in a pause never changes the head, the tail or a gap. | Each pause is wholly inside one of them, whatever is listed in it. So is any stretch of 200 ms whose sounds all last under ten frames, even if they're phrases, unless one of four frames or more is within two of a longer sound. | That a click which rings for longer is no word. That a click doesn't move the threshold for quiet enough to move a word, where the voice is well above the hiss. |
| Picking the peak goes to the highest sample. | The sample that's picked is as high as any. | |
| An advised gain is the smallest that works. | It brings the figures, as they're shown, within their limits, and no other that's as small does. "No gain helps" is the answer only when none would, and names just the lines that can't pass with the RMS. There's advice exactly when one of the three fails, if the RMS and the peak are known. All of that is about the 16-bit samples, and not a deeper file's own. | |
| A bad limit is refused, and the old one stands. | A number is taken exactly when it's in range, on a step, and doesn't cross its other limit. No other limit changes, and none does if it's refused. | Reading what's typed, matching each field to its line, saving it, and Reset. |
| Accepting changes only the findings that were chosen. | Every other finding keeps its status, and the open ones are counted exactly. Those chosen by a selection are just the ones that start in it. | Asking before they're lost. |
| A chosen stretch gives the noise of its own room tone. | The figure comes from just the room tone in the stretch, and all of it. A selection is refused exactly when it's under half a second, and then the old choice stands. There's never a figure from under 300 ms of room tone, and there's always one from that much, unless it's all zeros. The DC offset's line doesn't go by the stretch. | That the stretch stays until it's replaced or forgotten, and the reason that's given when there's no figure. |
| There's one noise figure, and a stretch is never passed off as the whole recording. | The figure is kept together with the place that it was measured from. Words that name a stretch are made exactly when that place is one. | That the summary, the verdict, the gain advice and the copied text all use that figure, and that the words are shown with the right times. |
| Accepting a finding, changing a limit or choosing a stretch changes no phrase, pause or finding. Only a stretch changes a level, and that's just the background noise. It accepts or reopens nothing. | | All of it. |
| No flag overlaps another. | Each is placed at least a flag's width after the one before. | Measuring the flags and their strip. That they stay in sight and near their findings, and that each kind keeps a flag. |

## Working on the code

    stet run --watch    # serves the page, and follows your edits
    stet test           # some of the tests need Chromium
    stet prove
    stet release        # writes the site to site/dist

In site/src, audio/, checks/, sending/, studio/, files/ and picture/ are plain functions, with no vars or views. state/ has what the page remembers, and views/ draws it.

Start at checks/report.stet, which runs every check. The claims about phrases, noise and findings are there and in audio/timeline.stet, and those about speech are in checks/words.stet. Those about the verdict, the gain, the limits, accepting and the chosen stretch are in sending/.

A rule's tests are beside its code. Their shared helpers are in these files:

- signals.tests has short signals to join end to end, for a test that counts single samples.
- mixing.tests has `Take`, which mixes hiss, tones, breaths and ticks, by seconds and RMS levels.
- takes.tests has every take that several test files use.
- checks/report.tests reads a report back, and steps.tests works the page.

The page uses Stet's look, data_table, gestures, uploads, icons, dialog, toasts, tabs, menus, tooltips and shortcuts. It leaves out three parts that might have fitted:

- extra/zoomable scales a finished picture both ways, and a waveform has to be redrawn along time alone.
- extra/panes fills a fixed space, and here the lists go under the editor on a narrow screen.
- widgets/range_slider has two thumbs that can't overlap, and the overview's window can be thinner than a pixel.
