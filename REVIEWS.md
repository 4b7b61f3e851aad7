# Reviews

The four bugs below are fixed. Of the questions, a file that's cut short now gets a warning. The owner left the others as they are, and README.md gives those limits.

## 2027-01-08, at c03b442

Two bugs were found. Each calls a chapter "Ready to send" when it isn't.

The takes are 16-bit WAV files at 44,100 Hz, with the default limits. Unless it says otherwise, they have white hiss at −65 dBFS, and their speech is a 200 Hz tone. Levels are RMS.

- **The good take** lasts 7 s, with speech at −18 dBFS from 1 to 2 s, 3 to 4 s and 5 to 6 s.
- **The slow take** lasts 10 s, with speech at −17 dBFS from 1 to 2 s, 3 to 4 s and 8 to 9 s. By itself it's rightly Not ready, for its gap of 4.00 s.

### What was tried

All of it was on the built page, in Chromium. Nothing else went wrong.

- The ticket's eight cases. Choosing a stretch twice, in speech, at the head and the tail, and under a DC offset. Pressing T in a field and in a dialog. Opening another recording, and declining to.
- 300 random recordings, from one sample to 8 s and from 8,000 to 192,000 Hz. Their clipping, digital silence, RMS, peak and gain advice matched a separate model, and none panicked. In 110 a stretch was chosen: the summary, the noise line and the copied text agreed, and no finding changed.
- Odd limits, limits changed in a second tab, and damaged saved limits. Odd pastes, float files and files cut short.
- Flags on screens from 280 to 768 px wide. None overlapped or left the strip.
- Five files of about 318 MB, which opened in 19 to 31 s. With 1,104,000 findings, choosing a stretch took 0.3 s, and copying took 12 s.

### Bugs

**1. One click can split a gap or end the head, and isn't listed either.**

- Input: the slow take, with one click added at 6.005 s. It's a 1,000 Hz sine of height 20,000 × e^(−t / 10 ms), so it's over a quarter of its peak for 14 ms.
- Right answer: Not ready, with a gap of 4.00 s and a Click. README.md says "a click can't end the head or split a gap", as the verdict's ticket did. The page gives that answer when the same click has a height of 16,000.
- What it did: "Ready to send. All 8 lines pass.", with a longest gap of 2.00 s and no findings.
- Two more inputs also give "Ready to send" and no findings. Their clicks are 19 ms of a 1,000 Hz sine with a peak of 8,000. README.md says that these clicks go unlisted, but not that they change the times.
  - Put 0.15 s more hiss before the good take, and its head of 1.15 s rightly fails. Add a click at 0.965 s, and the head is 0.96 s and passes.
  - Add clicks to the slow take at 5.905 and 6.005 s, and its longest gap is 1.97 s.

**2. A stretch with a few samples of room tone can pass a noisy chapter.**

- Input: the good take with its hiss at −75 dBFS, and a 60 Hz sine at −56 dBFS throughout, starting at zero. Its noise is −55.9 dBFS, and fails. With snapping on, drag from 1.2 to 2.053 s, and press T. Only a drag that ends within a few milliseconds of there does it.
- Right answer: about −56 dBFS, or Unknown, or a refusal, and so Not ready. The room is equally noisy throughout, and the ticket refuses even 0.3 s as too short to measure. README.md has the half second go by the selection, but no owner would want this figure.
- What it did: it gave −72.6 dBFS and "Ready to send". The summary's small print says "from 0.20 ms of pauses". The verdict and the copied text say only that it's from 0:01.200 to 0:02.050. Two other seeds for the hiss gave −72.3 and −71.4.

### For the owner to decide

These follow from choices in README.md or the code, but could hurt a user. The page warns of none of them.

1. **Should a file that's cut short get a warning?** A WAV file of 15 s with six phrases was cut off at 7.5 s, in a pause. Its header still said 15 s, and it was "Ready to send". A file whose header says that it has no data is refused with "It has no samples", though it has them.
2. **Should the gain go by a float or 24-bit file's own samples?** It goes by the figures after they're rounded to 16 bits.
   - A float file that peaks at +3 dBFS is advised −3.0 dB. After that its peak still fails, and it's advised −3.0 dB again.
   - The good take as floats, with speech at −52 dBFS and hiss at −105, is told "No gain helps". With a gain of +33 dB, it's "Ready to send".
3. **Should a loud breath or loud hiss count as speech in the verdict?** The slow take is "Ready to send", with no findings, if its gap has a breath of 0.4 s that swells to −40 dBFS. So it is if the whole gap is filled with hiss at −42 dBFS, and its noise then still reads −65.0.
4. **Should a deep rumble's surges be left out as breaths?** A minute over rumble at −59.5 dBFS, which is white noise through a one-pole low-pass at 14 Hz, reads −60.7 and is "Ready to send".
5. **Should dithered silence be measured as room tone?** The good take with hiss at −55 dBFS had its pauses gated, and was saved with triangular dither. Its noise passes at −96.3 dBFS, where plain zeros give Unknown. Just 5 ms of digital silence is listed.
6. **How far may a flag stand from its finding?** At 375 px, on practice take 1 with 20 obvious faults, the splice at 0:45 has its flag over 2:10. Five of the findings, from 1:58 to 4:15, have no flag of their own.

## 2027-01-08, at b563b63

This review looked where the last one didn't. It found two more bugs. The first calls a chapter "Ready to send" when it isn't, and the second is slight. The code hasn't changed, so the two above are still open.

The takes are made as above. **The quiet take** is the good take with its hiss at −68 dBFS.

### What was tried

It was on the built page, in Chromium, apart from the sweep of practice takes. All the audio was synthetic. Nothing else went wrong.

- Splices in white, pink, dull and humming rooms: at 16 places, with crossfades, and beside clicks, zeros, breaths and fading words. Mains buzz. Ten minutes each of five clean rooms, which gave no findings.
- 900 practice takes of 1 minute and 150 of 10 minutes, in a test that isn't committed. The checker found every hidden fault, and nothing else. Odd take numbers, marking twice, and opening one file and then another over unchecked marks.
- 3,640 random keys, drags, pinches and presses, on screens from 375 to 1,400 px wide. Each selection's ends and levels and each sample's value matched a separate model, and nothing panicked.
- Playing, stopping, and opening another recording during play. The playhead kept within 0.12 s of the browser's audio clock.
- The spreadsheet, the Audacity labels, sorting, keys in the Export menu, long pastes, odd rates and full storage. WAV files with extra or reordered chunks, an extensible header or no stated length.
- Six files of over 310 MB, among them loud, denoised and humming ones. They opened in 16 to 28 s, and the list reached the last of 474,453 findings.

### Bugs

**1. If the room tone is dull, a patch of far louder hiss is often missed, with both of its splices.**

- Input: the quiet take, with its hiss through a one-pole low-pass at 300 Hz. From 2.25 to 2.75 s that hiss is at −50 dBFS, with no fade, breath or hum. This Python gives the samples:

  ```python
  import math, random
  r, p, y, samples = random.Random(4), math.exp(-2 * math.pi * 300 / 44100), 0, []
  for i in range(7 * 44100):
      t = i / 44100
      y = p * y + math.sqrt(1 - p * p) * r.gauss(0, 1)
      v = y * 32768 * 10 ** ((-50 if 2.25 <= t < 2.75 else -68) / 20)
      if int(t) in (1, 3, 5):
          v += 32768 * 10 ** (-18 / 20) * math.sqrt(2) * math.sin(2 * math.pi * 200 * t)
      samples.append(round(v))
  ```

- Right answer: Not ready, with two Likely splices, and noise that fails at about −58.2 dBFS. README.md says that hiss which "starts at once, holds level for 200 ms and stops at once isn't a swell, but two splices". The page gives that answer for all of 20 seeds if the hiss is white. The patch is plain to see at Height ×64.
- What it did: "Ready to send. All 8 lines pass.", with no findings, and noise of −68.0 dBFS. The pause that has the patch is listed at −67.7.
- It did so for 8 of the seeds from 1 to 20: 4, 5, 6, 7, 9, 11, 14 and 15. With the low-pass at 500 Hz it did for seed 6. With pink noise it did for 3 of 36 patches of 0.3 to 0.8 s.
- A noisy pickup can be missed too. Have the loud hiss run from 3.5 to 5.5 s, and start the last phrase at 4.8 s. Seeds 9 and 17 are "Ready to send", and the other 18 have two splices and noise of about −56.6.

**2. A recording's last sample of hiss can be a phrase.**

- Input: Practice, with About 10 minutes, Obvious, and take number 2014.
- Right answer: 186 phrases, as the take was made with. It ends in 1.1 s of plain hiss.
- What it did: the summary says 187, and the waveform numbers sample 14,965,920, whose value is −162, as phrase 187. It was the only such take of the 1,050, and no finding changed.

### For the owner to decide

These follow from limits that README.md names. Each is "Ready to send" with no findings, and the page gives no warning.

1. **Should a loud rattle in a pause be listed?** Add a tick to the good take every 80 ms from 2.2 to 2.8 s, each 4 ms of 500 Hz. They peak at −15 dBFS, as the speech does, and the noise still reads −65.0. So it does with a tick every 30 or 50 ms.
2. **Should a tightly cut pickup be found?** Raise the quiet take's hiss to −50 dBFS from 2.85 to 4.15 s, which is one phrase and 150 ms on each side. The noise reads −68.0. In another take, 180 ms on each side was enough to find both splices. At 150 ms a step of 6 dB was found there, but steps of 12 and 20 dB weren't.
3. **Should a pickup that hums be taken for a breath?** Start the quiet take's last phrase at 4.8 s, and add a 100 Hz hum at −50 dBFS from 3.5 to 5.5 s. It fills a whole pause, and the noise reads −68.0.
