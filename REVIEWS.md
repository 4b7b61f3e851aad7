# Reviews

## 2027-01-08, at c03b442

Two bugs were found. Each calls a chapter "Ready to send" when it isn't.

The takes are 16-bit WAV files at 44,100 Hz, with the default limits. Unless it says otherwise, they have white hiss at −65 dBFS, and their speech is a 200 Hz tone. Levels are RMS.

- **The good take** lasts 7 s, with speech at −18 dBFS from 1 to 2 s, 3 to 4 s and 5 to 6 s.
- **The slow take** lasts 10 s, with speech at −17 dBFS from 1 to 2 s, 3 to 4 s and 8 to 9 s. By itself it's rightly Not ready, for its gap of 4.00 s.

### What was tried

All of it was on the built page, in Chromium. Nothing else went wrong.

- The ticket's eight cases. Choosing a stretch twice, in speech, at the head and the tail, and under a DC offset. Pressing T in a field and in a dialog. Opening another recording, and declining to.
- 300 random recordings, from one sample to 8 s and from 8,000 to 192,000 Hz. Their clipping, digital silence, RMS, peak and gain advice matched a separate model, and none panicked. In 110 a stretch was chosen: the summary, the noise line and the copied text agreed, and no finding changed.
- Odd limits, limits changed in a second tab, and damaged saved limits. Odd pastes, float files and files cut short.
- Flags on screens from 280 to 768 px wide. None overlapped or left the strip.
- Five files of about 318 MB, which opened in 19 to 31 s. With 1,104,000 findings, choosing a stretch took 0.3 s, and copying took 12 s.

### Bugs

**1. One click can split a gap or end the head, and isn't listed either.**

- Input: the slow take, with one click added at 6.005 s. It's a 1,000 Hz sine of height 20,000 × e^(−t / 10 ms), so it's over a quarter of its peak for 14 ms.
- Right answer: Not ready, with a gap of 4.00 s and a Click. README.md says "a click can't end the head or split a gap", as the verdict's ticket did. The page gives that answer when the same click has a height of 16,000.
- What it did: "Ready to send. All 8 lines pass.", with a longest gap of 2.00 s and no findings.
- Two more inputs also give "Ready to send" and no findings. Their clicks are 19 ms of a 1,000 Hz sine with a peak of 8,000. README.md says that these clicks go unlisted, but not that they change the times.
  - Put 0.15 s more hiss before the good take, and its head of 1.15 s rightly fails. Add a click at 0.965 s, and the head is 0.96 s and passes.
  - Add clicks to the slow take at 5.905 and 6.005 s, and its longest gap is 1.97 s.

**2. A stretch with a few samples of room tone can pass a noisy chapter.**

- Input: the good take with its hiss at −75 dBFS, and a 60 Hz sine at −56 dBFS throughout, starting at zero. Its noise is −55.9 dBFS, and fails. With snapping on, drag from 1.2 to 2.053 s, and press T. Only a drag that ends within a few milliseconds of there does it.
- Right answer: about −56 dBFS, or Unknown, or a refusal, and so Not ready. The room is equally noisy throughout, and the ticket refuses even 0.3 s as too short to measure. README.md has the half second go by the selection, but no owner would want this figure.
- What it did: it gave −72.6 dBFS and "Ready to send". The summary's small print says "from 0.20 ms of pauses". The verdict and the copied text say only that it's from 0:01.200 to 0:02.050. Two other seeds for the hiss gave −72.3 and −71.4.

### For the owner to decide

These follow from choices in README.md or the code, but could hurt a user. The page warns of none of them.

1. **Should a file that's cut short get a warning?** A WAV file of 15 s with six phrases was cut off at 7.5 s, in a pause. Its header still said 15 s, and it was "Ready to send". A file whose header says that it has no data is refused with "It has no samples", though it has them.
2. **Should the gain go by a float or 24-bit file's own samples?** It goes by the figures after they're rounded to 16 bits.
   - A float file that peaks at +3 dBFS is advised −3.0 dB. After that its peak still fails, and it's advised −3.0 dB again.
   - The good take as floats, with speech at −52 dBFS and hiss at −105, is told "No gain helps". With a gain of +33 dB, it's "Ready to send".
3. **Should a loud breath or loud hiss count as speech in the verdict?** The slow take is "Ready to send", with no findings, if its gap has a breath of 0.4 s that swells to −40 dBFS. So it is if the whole gap is filled with hiss at −42 dBFS, and its noise then still reads −65.0.
4. **Should a deep rumble's surges be left out as breaths?** A minute over rumble at −59.5 dBFS, which is white noise through a one-pole low-pass at 14 Hz, reads −60.7 and is "Ready to send".
5. **Should dithered silence be measured as room tone?** The good take with hiss at −55 dBFS had its pauses gated, and was saved with triangular dither. Its noise passes at −96.3 dBFS, where plain zeros give Unknown. Just 5 ms of digital silence is listed.
6. **How far may a flag stand from its finding?** At 375 px, on practice take 1 with 20 obvious faults, the splice at 0:45 has its flag over 2:10. Five of the findings, from 1:58 to 4:15, have no flag of their own.
