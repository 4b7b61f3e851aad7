# Narration Waveform Checker

A page for apprentice audio editors who are learning to spot faults by eye. It divides a recording into phrases and pauses, measures its background noise, and lists its clipping, flat tops, clicks, likely splices and digital silence. Then it says whether the chapter is ready to send. The waveform zooms from a whole chapter down to single samples. There's no server, nothing is uploaded, and only the publisher's limits are saved.

It's written in Stet, whose pages are experimental. It has only been tried in Chromium.

    stet run --watch    # serves it at http://127.0.0.1:8080
    stet test           # needs Node 22.15 or later, and Chromium
    stet prove
    stet release        # writes the site to site/dist

## Using it

- **Start with the worked example.** Pick a finding to fly to it. The list scrolls to its row however it was reached, and again when it's sorted or its tab is opened. Export gives the timed list as text, a spreadsheet or Audacity labels.
- **Look around.** The wheel or a pinch zooms, the overview scrolls, and Height magnifies the hiss. The bottom lane shows the level down to −100 dBFS, and marks the room tone. Drag to select and read the level, double-click or press Enter to select a whole phrase, click to read one sample, and press Play to hear it, for 15 minutes at most. Keys lists the shortcuts.
- **Get it ready to send.** Read the verdict, and accept the findings that are harmless. A and R accept and reopen the current finding, or with Shift all that start in the selection.
- **Take the noise from a stretch.** Select it, and press "Take the noise from here" or T. "Use the whole recording", or W, brings back the usual figure.
- **Practice** makes a new take of 1, 3 or 10 minutes with its findings hidden. Mark what you see, and then get a score. A mark counts if it's of the right kind and within a quarter of a second. The page asks before a reload or another recording would lose unchecked marks.
- **Check your own audio.** Paste samples, or open or drop a WAV file of up to 320 MB. An RF64 file is refused. So is a file whose header says that it has no samples, even if it has some.

## Ready to send

The verdict is under the summary, and its eight lines are under the editor. It's "Ready to send" when all eight pass. Otherwise it's "Not ready", and counts the lines that fail or are Unknown. For a file with several channels, it says that only the first was checked.

| Line | Default limit | It's Unknown if |
|-|-|-|
| RMS of the whole recording | −23 to −18 dBFS | every sample is zero |
| Peak | at most −3 dBFS | every sample is zero |
| Background noise | at most −60 dBFS | the summary says so |
| Head, before the first speech | 0.5 to 1 s | there's no speech |
| Tail, after the last speech | 1 to 5 s | there's no speech, or the file is cut short |
| Longest gap between speech | at most 3 s | there's no speech |
| DC offset | no notice | |
| Open findings | none | |

- **Figures** are rounded to 0.1 dB or 0.01 s, with halves going away from zero, and are judged as shown. One that's on its limit passes.
- **Speech** starts and ends with a word, and **a word** is any unbroken loud sound that holds for 100 ms. It holds if it has ten frames in a row whose last five have at least half the RMS of the first five. A sound of 40 ms or more that's within 20 ms of it, as a consonant is, is part of the word. So a click or a row of ticks can't end the head or split a gap, even if it's a phrase or joins one, and nor can a click's ringing as it dies away. The samples can't always tell a click from a short word, so the rule has limits:
  - Any other sound is timed as part of the head, the tail or a gap. That includes a word of under 100 ms, and a last "t" that comes after a longer stop.
  - Any sound that holds is a word, even if it starts with a listed spike. So is a thump that takes over about 35 ms to fall by half, a breath at −40 dBFS, or a pause that's filled with hiss at −42 dBFS, and each can pass a gap that's too long. A click that touches a word is part of it, as is one that rings to within 20 ms of it.
  - Words go by the same threshold for quiet as the phrases do. If soft speech stands under 15 dB above its hiss, a far louder click can raise that over the speech, and the times are then Unknown.
- **A gap** is 200 ms or more between two words. If there's none, the longest gap is 0. Each gap that's too long as shown is listed. Picking one, or the head or the tail, selects it and flies there. Picking the peak flies to the first sample that's as high as any.
- **A file is cut short** if it has fewer whole samples than its header states, as a failed copy does. It's opened and checked, but its tail is Unknown, so it's never ready. The verdict and the copied text say so, and give both lengths. A header that claims over 2,000,000,000 bytes of samples, as streaming recorders write, states no length, so such a file gets no warning even if it was cut.
- **The gain** is advised if the RMS, peak or noise fails. It's the smallest, up or down in steps of 0.1 dB, that brings all three figures as shown within their limits. If none does, the page names whichever of the peak and the noise can't pass while the RMS does. Unknown noise is left out of this. The samples never change. The figures are those of the 16-bit samples, so a float file that peaks at +3 dBFS is advised −3.0 dB, which isn't enough, and one with noise under −90 dBFS may be told that no gain helps when one would.
- **A finding** starts open, and can be accepted as harmless or reopened, by a button or a key. So can all that start in the selection, at once. It stays in the list and on the waveform, marked. A flag that stands for several findings is marked only if they're all accepted, and otherwise leads to the first that's open. Another recording starts afresh, and the page asks before that or a reload would lose accepted findings.
- **Limits** can be changed: levels from −100 to 0 in steps of 0.1, and times from 0 to 60 in steps of 0.01. A change counts at Enter, or on leaving its field. Anything else, or a lower limit above its upper, is refused with the reason, and the old limit stands. Limits outlast a reload and are shared by the browser's tabs, and Reset restores the defaults. The page also starts with those if what was saved can't be read.
- **Exports.** The text begins with the verdict, its lines, each gap that's too long with its length and time, and any gain advice. It can be copied even with no findings, though the other two need some. There and in the Audacity labels, an accepted finding ends with " (accepted)". The spreadsheet's last column, "status", is "open" or "accepted".
- **In practice,** all of this is hidden until the marks are checked, and never changes a score.

## The noise from a chosen stretch

- **One figure.** The summary, the verdict's noise line, the gain advice and the copied text all go by the stretch. The summary, the verdict and the text say so, and give its start and end. The DC offset's notice and line still go by the whole recording, and no phrase, pause, pause's own noise, finding or status changes.
- **Only its room tone is measured,** since the brief has noise measured only inside pauses. So speech, breaths, clicks and digital silence in the stretch are left out, and the summary says how much was left to measure. If that's under 300 ms in all, the page says that there's too little, or none. The noise is then Unknown, and the chapter isn't ready. The whole recording's figure and each pause's own have no such least amount.
- **Under half a second** is refused with the reason, and the old figure stands. That goes by the selection as it's snapped, and not by how much room tone it has.
- **It stays,** marked on the waveform, whatever is selected later, until another replaces it or the whole recording is used. Another recording or a reload forgets it, without asking.
- **In practice,** it's offered only once the marks are checked.

## Flags

No flag overlaps another, on a screen of any width. Crowded findings of one kind share a flag. Those of different kinds keep their own, which move aside to make room, as does one at an edge. There's no limit to how far, so on a phone, with 10 minutes in view, a flag can stand over a minute from its finding, and several findings may have none of their own.

## The rules, and how they're checked

The table says which part of each rule is proved. Its words, such as "room tone" and "burst", are defined in the next section. These gaps apply to every row:

- **The proofs start from the samples as they were read,** which are one channel of 16 bits. Reading a paste or a WAV file is only tested.
- **They stop short of the screen.** Turning sums into decibels is only tested. So are the buttons, the keys, the exports, the scoring, and all that the page writes or draws. Those tests use answers that were worked out by hand. They follow the playhead, but nothing tests the sound itself.
- **Finding spikes, splices and breaths is only tested:** on small signals, on both sides of their limits, and on generated takes, where the checker has to find every hidden fault and nothing else.
- **They hold for any check that finishes.** That a check never panics is only tested. The threshold's proof needs each frame's level to be from −200 to 0 dBFS, which is checked as the page runs.

| Rule | Proved | Only tested |
|-|-|-|
| Phrases and pauses cover every sample exactly once. | There's no gap or overlap, and the two take turns. | |
| A pause is 200 ms of quiet. | Each pause has 200 ms of quiet or is at an end, and has nothing loud in it but bursts. Every such gap is in a pause. | |
| Quiet follows the recording's own levels. | The threshold for quiet is either −38 dBFS, or has some of the recording on each side of it. A recording that stays above −38 dBFS for 25 ms is never all one pause. | That the threshold follows the levels and is above each take's hiss. That turning a narration down by up to 20 dB doesn't move its phrases. |
| Background noise is measured only inside pauses. | Each sample of room tone counts once, and nothing else does. Room tone is in a pause, and has no digital silence, and no loud frame unless a click starts there. A pause of 400 ms with no fault, breath, burst or ringing is always measured. | |
| Each pause has its own noise figure. | It comes from just that pause's room tone, and all of it. | |
| A DC offset is pointed out. | There's a notice exactly when the rule below says. Its offset is the samples' mean, to the nearest whole number. | The noise that would be left without it. |
| A gate's scraps aren't noise. | A piece of room tone is left out exactly when it's under 300 ms, and its pause is gated or most pauses are. | |
| A breath is neither noise nor a splice. | No sample of a breath that was found is added to the noise, and no splice starts or ends in one. | That every breath is found, whether it's duller or brighter than its room. |
| A breath is a short swell in a pause. | Each is inside one pause, and never runs for more than 1.05 s without a fault. Part of it stands 4 dB above some of the pauses' sound on each side. | Measuring the level and the treble, which nearby sound it's compared with, just where it ends, and telling it from two splices. |
| Digital silence is reported separately. | Each run of 32 or more zeros is exactly one silence finding, and there are no others. | |
| A run stuck at full scale is one finding, with its exact first and last sample. | Each run of 2 or more is exactly one clipping finding, and there are no others. No click, flat top or silence overlaps one, though a splice's range may span it. | |
| A flat top is one finding too, with or without dither. | Each is exactly one finding, with its exact ends, and there are no others. No click overlaps one. | |
| A mouth click is listed, and never as two clicks. | Each one is listed as exactly one click, or else there's clipping or a flat top within 20 ms. If it's clipped or has a flat top, it has no click. This leaves out any that's in speech. | That hiss, breaths and other sounds give no clicks. Just where the finding starts and ends. |
| A click isn't noise. | No sample of a listed click is room tone. Nor is any part of a mouth click that's over half of its peak, however it's listed. What's left out as ringing is within 120 ms of a mouth click. | That the fainter ringing is left out too, and little else. |
| Selections snap to zero crossings, and show their level. | Snapping moves each end to its nearest crossing. The peak and the sum of squares of any selection are exact. | What counts as a crossing, and turning a drag into a selection. |
| The findings are a timed list. | They're in order of time, and inside the recording. | |
| It's "Ready to send" exactly when every line passes. | That holds for any figures and limits. A line passes exactly when its rounded figure is within its limit, so Unknown never does. | That the RMS and peak figures are those of the recording, and that the verdict is given your limits and the count of open findings. |
| A file that's cut short is never "Ready to send". | That holds for any figures, limits and accepted findings. Its tail is Unknown, and there are words to warn of it. | Telling from the header that it's cut short, passing that to the verdict, and showing the words with the right lengths. |
| The head, the tail and the gaps go by speech. | They're just the stretches that have no word in them, with their exact ends, and are timed to the nearest 0.01 s. The gaps that are listed are just those over the limit. | That what the rule calls a word is one. |
| A listed click that stands alone in a pause never changes the head, the tail or a gap. | Each pause is wholly inside one of them, whatever is listed in it. So is any stretch of 200 ms whose sounds all last under ten frames, even if they're phrases, unless one of four frames or more is within two of a longer sound. | That a click which rings for longer is no word. That a click doesn't move the threshold for quiet enough to move a word, where the speech is well above the hiss. |
| Picking the peak goes to the highest sample. | The sample that's picked is as high as any. | |
| An advised gain is the smallest that works. | It brings the figures, as they're shown, within their limits, and no other that's as small does. "No gain helps" is the answer only when none would, and names just the lines that can't pass with the RMS. There's advice exactly when one of the three fails, if the RMS and the peak are known. The figures are 16-bit, so the advice can be wrong for a file with a peak over full scale, or with noise under −90 dBFS. | |
| A bad limit is refused, and the old one stands. | A number is taken exactly when it's in range, on a step, and doesn't cross its other limit. No other limit changes, and none does if it's refused. | Reading what's typed, matching each field to its line, saving it, and Reset. |
| Accepting changes only the findings that were chosen. | Every other finding keeps its status, and the open ones are counted exactly. Those chosen by a selection are just the ones that start in it. | Asking before they're lost. |
| Accepting a finding or changing a limit changes no phrase, pause, level or finding. | | All of it. |
| A chosen stretch gives the noise of its own room tone. | The figure comes from just the room tone in the stretch, and all of it. A selection is refused exactly when it's under half a second, and then the old choice stands. There's never a figure from under 300 ms of room tone, and there's always one from that much, unless it's all zeros. The DC offset's line doesn't go by the stretch. | That the stretch stays until it's replaced or forgotten. |
| There's one noise figure, and a stretch is never passed off as the whole recording. | The figure is kept together with the place that it was measured from. Words that name a stretch are made exactly when that place is one. | That the summary, the verdict, the gain advice and the copied text all use that figure, and that the words are shown with the right times. |
| Choosing a stretch changes no phrase, pause, pause's own noise, finding or status. | | All of it. |
| No flag overlaps another. | Each is placed at least a flag's width after the one before. | Measuring the flags and their strip. That they stay in sight and near their findings, and that each kind keeps a flag. |

The claims about phrases, noise and findings are in site/src/checks/report.stet and site/src/audio/timeline.stet, and those about speech are in site/src/checks/words.stet. Those about the verdict, the gain, the limits, accepting and the chosen stretch are in site/src/sending.

## What the words mean here

The brief leaves these open, so they're this page's choices. The examples are for speech at −20 dBFS over hiss at −65.

- **Samples** are 16-bit, and are counted from 0. Pasted decimals and deeper WAV files are rounded to that, but never to zero, so noise at −110 dBFS reads −90. A float over full scale in a WAV file is cut to full scale, and so is listed as clipping though the file still has its peak. A file with a NaN in it, or with padding between its samples, is refused. Only a file's first channel is read, so a fault in the second isn't seen.
- **A paste** is one list of numbers. It's refused if it looks like two columns or like decimal commas, with the advice to use decimal points and one column:
  - It has several lines of numbers, and each has exactly two. Lines with no numbers don't count.
  - Or it has a comma between two digits, and its spaces, tabs, semicolons or line ends cut it into several pieces, none of which has more than one comma. Empty pieces don't count.
  - So a list that's wrapped in pairs is refused too. Three columns are still read as one list, and so are "0,5" alone and "0,5, 0,25".
- **Full scale** is 32,767, −32,767 or −32,768. A run that jumps straight from one side to the other is one run. A loud word may have several runs, and each is a finding.
- **A flat top** is 5 or more equal samples at a peak that's above −24 dBFS and below full scale. On each side, the wave has to turn toward zero at once, and fall by 32 or more within two samples. So the round peak of a slow hum isn't one, and nor is a top that's cut off by an end of the recording. At 192,000 Hz, a lightly cut 100 Hz peak is missed too. A pure tone over smooth hiss can get one by chance.
  - Under dither, it may also be 7 or more samples in a row that are all within 2 of their tallest, which is above −24 dBFS and below full scale. On each side, the wave has to fall from the tallest by more than 2 at once, and by 32 or more within two samples. If that overlaps a top of equal samples, only the equal ones are listed.
  - So stronger dither is missed, and so are shorter or gentler tops.
- **A pause** is at least 200 ms of quiet, or any quiet at either end of the recording. Each frame of 10 ms is either quiet or loud. The last one may be shorter, and is loud only if the last 10 ms are too, so a high sample of hiss there isn't a phrase. A loud sound is always in a phrase if it lasts 25 ms, or is at an end. A shorter one is **a burst**, which doesn't split a pause, but doesn't count toward its 200 ms. So a long rattle with 200 ms of quiet in all is a pause, though the bursts aren't measured as its noise. All such lengths are rounded down to whole samples.
- **Quiet** follows the recording's own levels, so a narration keeps its phrases when it's turned up or down, apart from rounding. It's the bottom third of the way from the hiss to the loud speech, and anything 26 dB or more below the usual speech. Speech has to stand 15 dB above the hiss, or about 8 dB if it has a pitch. If nothing does, the recording is taken to be all one sound, which is quiet below −38 dBFS. So a second voice that's 26 dB softer is taken for a pause, and in a recording with no speech, any sound that stands 15 dB above the hiss is taken for a phrase. So is any hum in a recording of room tone that has a dropout.
- **A noisier take** raises the threshold to 5 dB above its own hiss, if it isn't there already. That hiss has to have no pitch, and hold steady for 300 ms both before and after a sound that's 15 dB louder, with nothing 4 dB quieter in between. So loud hiss that no phrase is spoken over, or a loud hum, is still taken for speech, and its splices are missed, as when just one pause is filled with hiss at −42 dBFS. The phrase can last up to 29.5 s, or at best 29.6 s, so a take whose phrases are all longer raises nothing. There's one threshold for the whole recording, so a very noisy take can also split the other takes' phrases at their softest sounds.
- **Room tone** is a pause without its first and last 50 ms, and without the breaths, bursts, clicks, flattened peaks and digital silence in it. A click takes 1 ms on each side with it, in place of the whole frame that it starts in. A mouth click also takes its **ringing**, which is all that stands twice as high as the room's own peaks within 100 ms, and 20 ms more on each side unless that's over in 0.5 ms. The background noise is its unweighted RMS level, where a full-scale square wave is 0 dBFS. Room tone may have a pitch, as a room's hum does. So a second voice at −48 dBFS that lasts 1.5 s is measured as noise, and listed as two splices. Silence that was saved with dither isn't digital silence, so it's room tone too, and a noisy take that was gated and then dithered passes at about −96 dBFS.
- **A DC offset** is the mean of the room tone, or of the whole recording if there's no room tone. It gets a notice under the summary if those samples make at least a second, and their mean is at least 2 from zero and at least a third of their RMS. If there's room tone, the notice also gives the noise about the exact mean, or says that nothing else is there. The offset isn't taken out, and isn't a finding. So the phrases, the figures and the findings all include it, and a large one makes the whole recording one phrase.
- **A breath** is a swell in a pause that lasts up to a second, not counting any fault in it, and averages 4 dB above the hiss on both sides of it over 100 ms, in its level or its treble. It stays part of its pause, but isn't room tone, and nor are the 25 ms on each side. The soft end of a word is left out in the same way. Beside digital silence there may be no hiss, so a sound of up to a second there is also compared with its own two ends. Hiss that starts at once, holds level for 200 ms and stops at once isn't a swell, but two splices. It's enough if its treble does that, since the level of dull hiss wavers. "At once" means that it jumps by 3 dB or more wherever there's hiss beside it, and that its first and last 25 ms average four fifths of its height and are within 2 dB of it. If only its level rises, they also have to be within 0.75 dB of its middle in the treble. The rule goes by shape alone, so it has limits:
  - A faint sound that could be either is taken for a breath. So a hard-edged patch that raises the level or the treble by only 4 to 7 dB is sometimes missed, and isn't noise. From 4.5 dB, that's under 1 in 100 at 16,000 Hz or more, and about 1 in 40 at 8,000 Hz.
  - A breath of about 300 ms or less can still pass for a patch by chance, if it's faint and fills its pause, or swells within about 70 ms. That's rare, unless the pauses on both sides are filled with breaths too, which leaves no hiss to compare it with.
  - A short patch of louder hiss that's faded in and out, or has a breath or a loud hum on it, is taken for a breath, and isn't noise. So is a pickup that hums, if it fills just one short pause. So, at times, is a patch of rumble that raises the treble by less than 4 dB. So are the surges of a deep rumble, whose noise can then read about 1 dB low.
  - A breath that's too dull to move the treble is left out by itself if it's on a patch, and the patch keeps its splices. But one that runs 100 ms or more beyond the patch can hide it.
  - A breath that's longer or fainter, or is cut off by an end of the recording, is taken for room tone, and may be listed as a splice. One of 1.2 s, or one that's cut off, adds 1 to 2 dB to the noise, and one of 2 s adds 7 dB. One that's too loud to be quiet, as at −40 dBFS, is taken for speech.
- **A gated pause** has more digital silence than room tone. There, or throughout a recording if most of its pauses are gated, a stretch counts as room tone only if it lasts 300 ms. If none does, the noise is unknown. So a shorter stretch of real hiss is passed over, and a faint word that runs on for longer, such as 400 ms, is measured as noise.
- **A click** is a mouth click or a spike.
- **A mouth click** is a sound outside the speech that lasts up to 20 ms, peaks above −60 dBFS, and is at least four times as high as anything else within 100 ms of it. It's one finding however it rings, and that covers its tall part, which is about as long as it stays over a quarter of its peak. If it's clipped or has a flat top, it's listed as that and not also as a click. The rule goes by height alone, so it has limits:
  - The samples can't tell a click beside a word from a consonant. So a click is missed if it's in speech, or within 100 ms of speech that's over a quarter as high, unless it's a spike.
  - So is one that's under four times as high as the hiss's peaks, or as a hum, a breath or another click within 100 ms. Two like clicks that are 20 to 100 ms apart hide each other, so a loud rattle in a pause can be neither listed nor measured as noise. A faint click that's missed is measured as noise.
  - Whatever fits in the same 20 ms is one sound. So a spike there is part of the one click, or of the clipping or the flat top.
  - A loud click can fill three frames or more, and so be a phrase by itself, or join that of a word that's less than 200 ms away. It stays in that phrase, but it's still listed, since all of the head, the tail and the gaps is searched.
  - Any other sound that fits is listed too, such as a tap, or a scrap that a gate lets through. The recording has to have 20 ms of something else to compare it with.
- **A spike** can be anywhere, even in a word, but has to be far shorter. It bends the wave at least four times as sharply as anything else from 1 to 20 ms away, so it has to die down within about 1 ms. It also has to bend it as much as a lone sample of 300 does, which is about −41 dBFS, and half as much again as any step between two samples there. So dense crackle can be missed, and become a phrase with no finding. A spike of one sample is listed at just that sample, unless it's beside a mouth click in the same 20 ms.
- **A likely splice** is a step of 4 dB or more between two steady stretches of room tone, in their level or their treble. Each stretch is five readings of 25 ms, which may differ by half of the step. So a small step can be missed by chance, most of all at 8,000 Hz, and so can one within 200 ms of an end of the recording. A noisy pickup that's cut tightly, with 150 ms or less of its hiss on each side of its phrase, can be missed too, and its hiss then isn't measured. If the step is under a phrase or a breath, the finding spans it. Its note gives the step in level, and says brighter or duller only if that's under 4 dB and over 2 dB from the treble's.
- **A zero crossing** is where the wave changes sign or touches zero, or either end of the recording. Snapping can be turned off.

The click, breath and splice checks haven't been tried on real voices, so treat what they find as places to look.

## The code

In site/src, audio/, checks/, sending/, studio/, files/ and picture/ are plain functions, with no vars or views. state/ has what the page remembers, and views/ draws it.

It uses Stet's look, data_table, gestures, uploads, icons, dialog, toasts, tabs, menus, tooltips and shortcuts. It leaves out three parts that might have fitted:

- extra/zoomable scales a finished picture both ways, and a waveform has to be redrawn along time alone.
- extra/panes fills a fixed space, and here the lists go under the editor on a narrow screen.
- widgets/range_slider has two thumbs that can't overlap, and the overview's window can be thinner than a pixel.
