# Three Eyebrows of Sympathy

This is a puzzle about a listening robot with three slow eyebrows. It recognizes only a few *cues*,
such as good news, a loss or a joke. You draw its moods, pose its brows for each, and join the moods
with arrows for the cues. Visitors then tell it stories whose good news keeps turning bad. The aim is
to build one robot that earns three stars on every day from Monday to Saturday.

To start it, run this command and open http://127.0.0.1:8080. It needs Stet, and Node 22.15 or later.

    stet run --watch

## A first game

1. Press **Play**, and listen to Noor. After each sentence she looks up and judges the robot's face.
   That moment is called a *glance*. The starter robot knows only delight, so it beams through her
   granny's funeral. Her verdicts are Touched, Touched, Hurt and Hurt.
2. Read **The replay**, which has each sentence beside the face that it met. The third row says "It
   should look sorry, but “Delighted” has no arrow for a loss."
3. Press **Pin this robot**, to keep a copy to compare with.
4. Teach the robot. Press **Add a mood**, and then **Sorry** under **Stock poses**. Click Delighted's
   card, and under **When it hears…** choose Sorry for a loss.
5. See what has changed. The verdicts are now Touched, Touched, Nearly and Touched, Noor is at 87%,
   and the summary says "2 better, 0 worse". The third row says that the brows were 1.2 seconds late,
   because the stock poses are overacted and take a long time to get out of.
6. Click Sorry's card. In the picture of its pose, click the right end of the left brow, and press
   Page Up twice. All four verdicts are now Touched, and Noor leaves feeling understood.
7. Press **Next: Bea** to go on. A day earns its stars once you've heard all three of its visitors.

You can also drag the brows, and draw an arrow by dragging a cue from under a mood to another mood, or
to a free space for a new one. To remove an arrow, drag its cue back. On Sunday, you write the story
yourself. **How to play** lists the cue words, the looks, the scores and the keys.

## The rules

Each rule is marked as proved or tested. A proved rule holds for every robot and every story. The
proofs begin with a robot and the words of a story, and end with the values that the page is given to
draw. So all that the page draws and does is only tested, and so are the game's numbers. A *tick* is
1/25 of a second.

### The brief's four rules

All four are **proved**.

1. **The robot is always in exactly one mood,** which is one that the diagram has. No edit can remove
   the starting mood, or leave an arrow with a loose end.
2. **Each cue follows one arrow at most.** A mood can't hold two arrows for one cue. A cue follows its
   arrow if it has one, and stops there. Nothing else in a story changes the mood.
3. **Eyebrows never exceed their motor speed.** While a story plays, no end of a brow moves more than
   one step in a tick. In the replay, each moves toward the mood's pose at that speed, and doesn't
   overshoot. The clock that plays those ticks on the screen is only tested.
4. **Visitors judge the face that's visible, against what they have said so far.** A verdict comes
   from the face at the glance, and from every word up to then. It stays on the stage until they speak
   again or the story ends, even if you edit as it plays.

### Words and cues

**Proved.** Every word of a sentence is said, in order. The robot hears each cue once, as its word
ends, and hears nothing else. It meets each visitor in its starting mood, with that pose on its face.

**Tested.** There are six cues, and each is heard only in the words on its list. Five losses are
*grave*: died, dead, funeral, buried and sad. The robot hears those as it does any other loss. In
Sunday's story, each line is a sentence, and any punctuation ends a word, apart from a single hyphen or
apostrophe. No space is shown after punctuation unless one was written.

### Feelings, verdicts and stars

**Proved.**

- Visitors see the strongest expression in a face, or an attentive one if none is noticeable. An
  attentive face never hurts.
- A loss makes a visitor grieve until they pause, whatever else they say. The one exception is a loss
  that isn't grave, told by someone who is cross, for whom it's a relief.
- A complaint makes a visitor cross, unless they're grieving, and nothing else does. Only a loss or a
  joke ends the anger.
- A delighted or amused face hurts anyone who is grieving or cross, at every glance. A pause never
  changes the face that anyone hopes for.
- A day's sympathy is its share of the points from every glance in the stories that it's rated on. A
  day on which anyone is hurt gets one star at most.

**Tested.**

- There are six expressions. The tests check how strong each is in a face, and whether a miss is Nearly
  or Puzzled. They also check the kinds of grief and anger, such as that good news galls someone cross.
- A full sweep of a brow takes eight seconds, and a glance comes 0.6 seconds after each sentence. A
  visitor's own face shows how they feel from the sentence's first word.
- A day is rated on its present three visitors. Stars aren't saved, so an edit can lose them.
- A day keeps the last crowd that you heard out and sent away, even across a reload. **Previous
  visitors** brings it back, already heard, at the start of its first story. The crowd that leaves then
  is kept if it was heard out, and otherwise the day keeps none.
- One robot can earn all eighteen stars from the first visitors, and it hurts nobody in the other
  crowds that the tests try.

### The replay

**Proved.**

- The "Showing" band has the look of every tick, and there's advice for just those glances that didn't
  touch the visitor.
- Advice blames late brows only if the mood's finished pose would have touched the visitor, and it
  names the mood that the robot had last left. It calls a pose faint only if it is.
- Advice names a missing arrow only for a cue that the mood ignored in that sentence, and that can call
  for the wanted look. It always does if that cue is behind the visitor's feeling, and the mood is
  posed for another look. The arrow may still be wrong for another story.

**Tested.** The replay is always the story as the present robot would have heard it from the start, so
an edit can change the robot's mood, and verdicts that were already given. It gives no verdict away
during a first hearing. After that, and on Sunday, it shows them all at once. On a wide screen its rows
scroll by themselves, and follow a first hearing.

### Editing while a story plays

**Proved.** The stage catches up with the replay without a jump, and no moment is skipped or repeated.
If the brows haven't caught up by a glance or the end, the story waits for them, for eight seconds at
most unless you edit again. It waits at no other time. The visitor then gives the replay's verdict, and
the story ends as it would have with the edited robot all along.

**Tested.**

- A story plays on through any edit in its own tab, and through Undo, Redo, Pin and Unpin. The mood,
  the replay, the week and the summary follow at once, and the stage says when it's waiting.
- Replacing the whole robot pauses the story, unless that's refused or changes nothing. So does
  changing the robot in another tab. An edit never starts a story.
- Pause leaves the brows where they've got to. They jump to the replay's face if you scrub, replace
  the robot, or edit while the story is paused.
- A story never changes the selected mood, a half-typed name or a drag.

### The week and the pin

**Proved.**

- Each story that the week is given has one mark for each sentence, and there are no other marks. A
  mark has the replay's verdict and mood, and counts as late just when the replay says so.
- A mark is flagged just when the pinned robot's verdict on the same sentence differs, as better if it
  scores more and as worse if it scores less. The summary counts them apart, so no gain hides a loss.
- A *slow turn* gathers the late marks for one mood that the robot was in and one that it had last
  left, whatever their names. It has their number, the points that they lost and the first of them. The
  costliest turn comes first, and then the one whose first mark does.

**Tested.**

- The week is given the stories that were heard to the end, in the present crowds from Monday to
  Saturday. Of a visitor who is waiting, it shows just the name. The stars of a pinned or earlier robot
  come only from days that are rated.
- Choosing a mark or a slow turn goes to its glance, and scrolls to its row.
- The replay shows the pinned robot in any row where the verdicts differ, even on Sunday or partway
  through a first hearing.
- A reload, a reset, a link, Undo and removing an earlier robot all leave the pin alone.

### The editor

**Proved.**

- With **Mirror** on, when you move an end of a brow, the opposite end moves the same way by the same
  amount, and no other end moves. They go as far as you ask, unless one reaches its limit, which stops
  them all.
- The place that's chosen for **Add a mood** overlaps no other card, if a card could be dragged to any
  such place. If not, it covers at most half of any other.

**Tested.**

- A robot has at most eight moods, and adding one moves no other. A name that's too wide for its card
  takes two lines. As soon as a name's field is blank, the mood gets back the name that it had when
  the field was entered, and the field shows that once it's left.
- No cue is hidden, even with 48 arrows, and selecting a mood moves none. One that has no room on its
  arrow goes beside it, on a dotted tether.
- Dragging a brow changes the robot at every step. Carrying a cue changes nothing until it's let go.
- A drag, a renaming or a run of arrow keys is one step of Undo, and entering a name's field begins a
  new step. One that ends with the robot as it was leaves Undo and Redo as they were. Changing the
  robot in another tab clears them.

### Saving and sharing

**Tested.** Your work is saved in the browser, and **Share** copies a link that holds your robot but
not the pin. A robot that's replaced, or stops being pinned, is kept under **Earlier robots** until you
remove it. It's kept only once, and not if it's the starter, which **Reset the robot** brings back. If
there's no room to keep it, or to save a new pin, nothing changes and the page says why.

**Checked on every read.** A saved or shared robot that breaks the diagram's rules is refused. A link
then says that it's damaged. A save gives way to the starter, and the page says so until the robot is
changed. It does the same for the visitors, the pin, the earlier robots and Sunday's story.

### The screen

These are all **tested**.

- The summary and the pin's buttons stay in view with the brows, on a phone too. At 1280 by 800, the
  week and the replay's row are in view as well.
- While the editor is in view, and was the last thing to be pressed or focused, the page scrolls to
  keep it still through a story, an edit or a pin. Where it can scroll no further, it leaves some blank
  space until another story is chosen.
- The page goes on responding at the browser's zooms from 25% to 500%.
- High contrast hides no text, star, flag, meter or underline. A star that isn't earned is hollow, and
  faint if the day isn't rated. The drawings and the replay's underlines keep their own colors.

## Limits

- A cue word with *'s* on it isn't a cue. Only ' and ’ are apostrophes, and ". . ." and "...." aren't
  pauses.
- The page can't know who a loss is about, so "He cheated" and then "Granny is gone" is a relief.
- Sunday's story holds 1,500 characters, and the rest is cut off.
- Some crowds may be too hard for three stars.
- Cards that you put very close together can hide the arrow between them, or catch a cue that you're
  putting back. Moving them apart cures it.
- Keeping the editor still can take the stage off the screen. A phone's board doesn't scroll to a new
  mood. Pin and Unpin can shift the brows by a line.
- Earlier robots that differ only in a pose can have rows that read alike. Pinning doesn't end a step
  of Undo.
- Reset and Pin need the browser's storage. That has no lock, so two tabs that pin within milliseconds
  of each other could lose a robot.
- The page isn't proved never to panic. An index or a precondition that the compiler couldn't prove is
  checked at each use.
- Stet's pages are experimental. This one has been tried only in Chromium, with touch and high contrast
  emulated.

## For programmers

    stet test           # runs the tests
    stet test --scripts # also tries the browser's zoom and high contrast, and needs Python 3
    stet prove          # proves the claims
    stet release        # writes the site to site/dist

| Folder in site/src | What it holds |
|-|-|
| rules/ | The game's rules are plain functions here, with the claims that are proved. |
| stories/ | This makes up the visitors and their stories, and splits Sunday's story into words. |
| state/ | This is what the page remembers, and the only code that changes it. |
| views/, art/ | These are the panels, and the drawings in them. |
| helpers/ | The tests share these, to build robots, write saves, make edits and read the screen. |

Each module's tests are beside it. Those that span several are in app.tests, editing.tests and
saving.tests. Besides single cases, they run random sessions, often in two tabs, and compare the stage,
the week, Undo, the crowds and the earlier robots with plain models. The scripts in site/test drive the
built site in Chromium, for what a page test can't set.

The page uses Stet's look, icons, tabs, dialog, toasts, tooltips, shortcuts, list_keys and extra/undo.
It leaves out extra/data_table, since its lists have a fixed order and no columns to sort or filter. It
leaves out extra/zoomable, since the board has a fixed size and a drag on it moves a mood. It needs
neither extra/panes nor the menus, since the panels stack on a phone and a plain `<select>` is enough.
The notices of damaged saves aren't toasts, since each should last just as long as it's true.
