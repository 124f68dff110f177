# Reviews

Bugs 1 to 5 have since been fixed. The owner has kept bug 6, and all that was left for them to decide,
as the limits that README.md lists.

## 2027-01-09, at 46e8045

The built site was driven in headless Chromium, on a real clock, with a mouse, keys and touch. Each
case begins on a first visit. To *teach* the robot is to add a mood, pose it as sorry, and give
Delighted an arrow to it for a loss.

### Bugs, worst first

**1. With the browser zoomed out, editing during a story can freeze the tab.**

- Input: in a 1920 by 1080 window, set the browser's own zoom to 90%. Press Play, and then Add a mood.
  Scroll down until the editor is at the top of the window, which is 113 px, and listen.
- Right: Noor's story plays to its end. TICKET.md and README.md say that it plays on through any edit.
- Seen: at her third glance, about 15.5 seconds in, the tab stops responding altogether. It was still
  frozen two minutes later. The story can't finish, and Undo's history goes with the tab.
- It also froze at 80%, on Monday and Saturday. At 67% in a 640 by 900 window it froze at Noor's first
  glance, after just Play and Add a mood.
- The same steps end normally at 100% with a page of the same size, or at 90% without Add a mood. Many
  other zoomed layouts did too, so use these sizes. Zooming in didn't freeze it, and nor did screen
  densities from 1.25 to 2.75.

**2. Calling off the drag of a brow destroys the work that Redo held.**

- Input: teach the robot, and press Undo three times. Drag the left end of Delighted's middle brow down
  20 px, and press Escape before letting go. Press Redo three times.
- Right: Sorry and its arrow come back, since a drag that's called off changes nothing. They do if it's
  a card that was dragged.
- Seen: they're gone for good. Redo instead makes the drag that was called off, and Delighted's middle
  brow drops from 100 to 17.
- In place of the drag, erasing Delighted's name and leaving the field loses them too. The name comes
  back and the robot is unchanged, but Redo is disabled.

**3. On a phone or a tablet, an edit moves the editor, so a second tap can stop the story.**

- Input: at 390 by 800, pin the starter, teach the robot, add another mood, and press Undo twice. Select
  Listening, skip to the end, and press Again. Scroll until Redo is halfway down the screen, and tap it
  twice in the same place.
- Right: both edits are redone, and the story plays on. README.md says that while the editor is in view
  and in use, "the page scrolls to keep it still as the replay grows".
- Seen: the first tap lengthens the replay, and the editor drops 66 px. The second lands on the replay's
  last row. The story pauses and jumps from about 1 second to 20.8, the selection changes to Sorry, and
  the second edit isn't redone.
- At 800 by 1280, with the week heard, the starter pinned and Saturday playing, dragging a brow moved
  the editor 100 px from under the finger.

### For the owner to decide

The first three follow rules that README.md gives.

- **Should a grave word count with *'s* on it?** On Sunday, write "We won the cup at last." and "The
  funeral's tomorrow." The stand-in is still glad, and is Touched by a delighted face. An apostrophe
  doesn't end a word, so *funeral* isn't heard.
- **Should ´, \` and ‘ count as apostrophes?** People type them for one. "I won´t see her again, ever."
  is shown as "I won´ t see her…", and is good news to both the robot and the stand-in.
- **Should the stage stay in view on a tablet?** At 800 by 1100, play Saturday's first story and press
  Add a mood. The editor is held still, and the stage scrolls 921 px, right off the screen.
- **Should Sunday's field say that it holds 1,500 characters?** A longer story that's pasted in loses its
  ending without a word. Neither the page nor README.md gives the limit.

"He cheated" and then "Granny is gone" is still a relief, as the owner has already decided.

### Tried, and found sound

- Every mark, slow turn and summary for the whole week, for 60 random robots and pins, against a
  separate model of the rules.
- Random edits all through Saturday's three stories, starting from eight moods and 48 arrows. No tick
  was skipped or gone back to, no brow moved more than a step, and the verdicts were the model's. With
  an edit every second or two, waits for the brows stretched a 50-second story to 81.
- An open menu, a name typed by an input method, and scrolling by wheel and finger, all during a story.
  The shortcuts after the focused button is disabled.
- Sunday's story when empty, with emoji, markup and odd punctuation, and at its longest. Entering 750
  lines at once takes three seconds, and they play at full speed.
- A link with an odd name, and a damaged one. Going Back to a tab after another has saved. Full storage,
  which lost neither the robot nor the pin. Two tabs pinning at once, which lost nothing in eight tries.

## 2027-01-09, a second look, at 6701b53

This looked where the review above didn't, mostly at the diagram and at the browser around the page. The
built site was driven in headless Chromium, at 1280 by 800 unless it says otherwise. Each case begins on
a first visit, and *teach* is as above. The three bugs above weren't tried again, and the code hasn't
changed since.

### Bugs, worst first

None of these loses work or changes how a robot is judged.

**4. Add a mood can put its card exactly over another, and the diagram then shows the wrong robot.**

- Input: teach the robot. Click Listening, and press the down arrow four times. Press Add a mood five
  times, and pose the last one as outraged. Skip to the end of Noor's story.
- Right: eight cards, with the loss arrow pointing at Sorry. There's room in the middle of the board.
- Seen: the page says "8 of 8 moods", and shows seven. Outraged covers Sorry completely. The loss arrow
  seems to lead to Outraged, which glows as the present mood, while the robot's chest reads Sorry. A cue
  that's dropped where Sorry was leads to Outraged. Nothing shows that a card is underneath.

**5. In high contrast, every day seems to have three stars, and the pin's flags vanish.**

- Input: turn on forced colors, as Windows' contrast themes do. I emulated them in DevTools, light and
  dark. Hear the whole week, pin the starter, teach the robot, and choose Monday.
- Right: Monday to Saturday show 2, 0, 1, 0, 0 and 0 stars, and 49 marks have a ▲ or a ▼.
- Seen: Tuesday to Saturday, and the rating beside Monday's briefing, each show three solid stars, all
  alike. So does a day that isn't rated. The summary says "35 better, 14 worse", but no mark has a flag.
- The chosen day's name can't be read, and the underlines of the replay and its key are all one color.

**6. A mood that's made close to another can have no arrow to see, or catch a cue that's being put back.**

- Input: drag the loss cue from under Delighted, and let go level with Delighted's center, 95 px to its
  right. The page takes that as a free space, and makes a mood.
- Right: an arrow from Delighted to the new mood.
- Seen: the robot has the arrow, but it's drawn with no length. That holds from 95 to 103 px. At 100 px
  to the left, all that shows is a stub under the cards, and its tip points right, back at Delighted.
- Input: teach the robot. Drag the joke cue from under Delighted to 98 px straight below Delighted's
  center, which makes a mood. Select Delighted, and drag the loss cue from its arrow back to its empty
  socket.
- Right: the arrow is removed. README.md says "To remove an arrow, drag its cue back", and the socket is
  in plain view. It's removed if the new mood isn't there.
- Seen: a loss now leads to the new mood, whose card is partly behind the tray.

### For the owner to decide

- **Should earlier robots be told apart?** Teach the robot and pin it. Then move a brow and pin again,
  three times. All three rows read "Listening, Delighted, Sorry · 2 arrows · 0 stars", and so does the
  question before Remove, which can't be undone. Pinning before each edit, as README.md advises, leads here.
- **Should pinning end a step of Undo?** Lower a brow with an arrow key and pin, three times over. One
  Undo takes back all three changes, though only the last was wanted.
- **Should a phone scroll to a new mood?** At 390 by 800, the first Add a mood puts its card wholly off
  the right of the screen, and the board stays where it was.
- **Should ". . ." and "...." be pauses on Sunday?** On a line by themselves they aren't, so the stand-in
  goes on grieving. How to play says "three dots by themselves".
- **Should Reset and Pin work when the browser blocks storage?** Editing and listening do, with a warning.
  Those two are refused with "There's no room", which no tidying can cure.

### Tried, and found sound

- 3,500 random clicks, double clicks, drags and keys in two windows. There was no panic, and the cards,
  menus and fields always agreed with what was saved.
- A story in a hidden tab, where it slows to a tick a second, while another tab changes the robot, shortens
  Sunday's story or invites new visitors.
- Going Back with and without the browser's page cache, restarting the browser, and all five saves cut short.
- Undo from a menu, the slider and Mirror, the shortcuts behind a dialog, and scrolling by keys during a story.
- Two fingers on the board, a touch that's cancelled, dark mode, and a screen 320 px wide.
- 48 arrows in 25 layouts, with no cue hidden, and shared by a link with accents and emoji in its names.
  With 300 earlier robots, the page loads in about half a second.
- README.md's warning that some crowds may be too hard. The tests' best design got three stars on 353 of
  360 days with random crowds, got two on the rest, and hurt nobody.
