# Three Eyebrows of Sympathy

A puzzle about a listening robot with three slow eyebrows. You draw its moods, pose its brows and
connect them with arrows. Then it sits through stories whose good news keeps turning bad, and the
replay shows the delighted look that lingered into the funeral.

It's written in Stet, whose pages are experimental. It has been tried only in Chromium.

    stet run --watch    # serves it at http://127.0.0.1:8080, and needs Node 22.15 or later
    stet test           # runs the tests
    stet test --scripts # also tries the browser's zoom and high contrast, and needs Python 3
    stet prove          # proves the claims
    stet release        # writes the site to site/dist

## How to play

1. Press **Play**. After each sentence the visitor looks up, and judges the face.
2. Read **the replay**. It has each sentence beside the face that it met, and says what went wrong.
3. Drag a cue from under a mood to another mood, or to a free space for a new one. To remove an
   arrow, drag its cue back. The menus under the diagram do the same from a keyboard.
4. Pose each mood by dragging its brows. The stock poses are overacted, and slow to get out of.
5. Look over **the week**. It has a mark for each verdict in the stories that you've heard to the end,
   and lists the **slow turns** between moods that cost the most. Choose either to go to its glance.
6. Press **Pin this robot** before an edit, to see which verdicts get better and which get worse.
7. Get one robot through Monday to Saturday. On Sunday, write a story of your own.

You can edit while you listen, and the story plays on with the robot as it now is.

Your work is saved in the browser, and **Share** copies a link that holds your robot. When a link or
a reset replaces your robot, or one stops being pinned, it's kept under **Earlier robots**. You can
bring it back from there until you remove it.

## The rules that it keeps

### Proved

These hold for every design and every story. The claims are in site/src/rules. A tick is 1/25 of a
second, and a glance is when a visitor looks up. A loss, a joke or a complaint counts only if it's
told with one of the cue words, which the page's **How to play** lists.

The replay is always the story as the present robot would have heard it from the start. So an edit can
change the robot's mood without a cue, and change verdicts that were already given.

- **The robot is always in exactly one mood.** At every tick it's in one that the diagram has. No
  edit can remove the starting mood, or leave an arrow with a loose end.
- **Each cue follows one arrow at most.** A mood can't hold two arrows for one cue. A cue follows its
  arrow if it has one, and stops there. Nothing else in a story changes the mood.
- **Eyebrows never exceed their motor speed.** While a story plays, no end of a brow moves more than
  one step in a tick. In the replay, each moves toward the mood's pose at that speed, and doesn't
  overshoot. The brows do jump if you scrub, replace the robot, or edit while the story is paused.
- **Visitors judge the face that's visible, against what they have said so far.** A verdict comes from
  the face at the glance, and from every word that they've said by then, and no later ones. It's on
  the stage from then until they speak again.
- **If you edit while a story plays, the stage catches up with the replay without a jump.** No moment
  of the story is skipped or repeated. A visitor looks up only once the stage has the replay's face,
  and then gives the replay's verdict. The story ends on the face and the verdict that the edited
  robot would have had all along.
- The story waits for the brows only at a glance or at its end, and only after an edit. Each wait
  lasts eight seconds at most, unless you edit again.
- Every word of a sentence is said, in order. The robot hears each cue once, as its word ends, and
  hears nothing else.
- Once a visitor mentions a loss, a face that reads as delighted or amused hurts them at every glance
  until they pause. After a grave loss (see below), that holds whatever was said before. After any
  other, the one exception is a visitor who was cross at the time, and only a complaint makes anyone
  cross.
- Such a face also hurts someone who is cross, until they mention a loss or make a joke. A pause
  never changes the face that anyone hopes for, and an attentive face never hurts.
- Visitors see the strongest expression in a face, or an attentive one if none is noticeable.
- A day's sympathy is its share of the points from every glance in its stories. A day on which anyone
  is hurt gets one star at most.
- The replay's "Showing" band has the look of every tick. There's advice for just those glances that
  didn't touch the visitor.
- Advice blames late brows only if the mood's finished pose would have touched the visitor, and it
  names the mood that the robot had last left. It calls a pose faint only if it is.
- Advice names a missing arrow only for a cue that the mood ignored in that sentence, and that can call
  for the wanted look. It always does if that cue is behind the visitor's feeling, and the mood is
  posed for another look. The arrow may still be wrong for another story.
- Each story that the week is given has one mark for each sentence, and there are no other marks. A
  mark has the replay's verdict and mood, and counts as late just when the replay says so. Its pinned
  verdict is the pinned robot's, for the same sentence of the same story.
- A mark is flagged just when those two verdicts differ, as better if it scores more and as worse if
  it scores less. The summary counts each kind by itself, so no gain can hide a loss.
- Every late mark is in one slow turn, which has the number of its marks, the points that they lost
  and the first of them. The costliest turn comes first, and then the one whose first mark does.
- With **Mirror** on, when you move an end of a brow, the opposite end moves the same way by the same
  amount. No other end moves. They go as far as you ask, unless one reaches its limit, which stops
  them all.
- The place that's chosen for **Add a mood** overlaps no other card, if a card could be dragged to any
  such place. If not, it covers at most half of any other.

### Where the proofs stop

They begin with a design and a list of sentences, and end with the values that the page is given to
draw. They count in ticks and steps. So these are only tested.

- Which words are cues, which losses are grave, and how Sunday's text is split into sentences and
  words, and shown again with its spaces where they were written.
- How strong each expression is in a face, and the game's numbers: 25 ticks a second, eight seconds
  for a sweep, the delay before a glance, and the marks for a convincing face and for stars.
- Which kind of grief or anger a visitor feels, and whether a face that neither touches nor hurts
  is "Nearly" or "Puzzled". A table has every feeling with every cue.
- The clock, which changes pause a story, and that the stage is carried over from one tick to the
  next. The speed of the brows on the screen rests on those. Random sessions in two tabs compare the
  stage with a model. Others edit all through a story, read back each word and brow, and compare its
  verdicts, marks and stars with those from the same edits made before Play.
- That a story leaves the selected mood, a half-typed name and a drag alone, and that the editor stays
  still through a story and through each kind of edit, on phones, tablets and tall screens.
- That forced colors, light or dark, hide no text, star, flag, meter or underline. They're emulated.
- That the page goes on responding at the browser's zooms from 25% to 500%, in five windows.
- All that the page draws and does: the stage, which is read back at every tick of one story, the
  poser's brows, the "Hoped for" band, the replay's rows and how late they say the brows were, which
  visitors a day is rated on, dragging, how many steps a drag or a key asks of a brow, naming,
  undo, saving, sharing and keeping earlier robots. Random sessions compare Undo and Redo with a list
  of robots, through each kind of change that comes to nothing.
- Which stories the week is given, and their order, and so that it gives away nothing of one that
  hasn't been heard out. Also which days count toward the stars of a pinned or earlier robot, and
  where a mark or a slow turn leads. For random robots and crowds, the tests compare every mark, flag,
  count and slow turn on the page with both robots' replays.
- That a pinned robot can be brought back until you remove it. Random sessions in two tabs try this,
  with storage that's sometimes full. A browser has no lock on its storage, so two tabs that pin
  within milliseconds of each other could still lose one.
- That a new card is drawn at the place that was chosen, at the size that was allowed for, and that no
  other moves.
- What's in view together at 1280 by 800 and on a phone, and that no cue is hidden, with up to 48
  arrows.
- That the last rated crowd that you sent away from a day is one click away, until you bring it back.
  Random sessions in two tabs compare the page with a model.
- That the replay gives no verdict away the first time that a story is heard. After that, and on
  Sunday, it shows them all at once.
- That one design earns all eighteen stars from the first visitors, and that it hurts nobody in the
  other crowds that the tests try. Some crowds may be too hard for three stars.

### Checked as it runs

- A saved or shared design is checked against the diagram's rules as it's read, and is refused if it
  breaks one. A link then says that it's damaged. A save gives way to the starter, and the page says
  so until the robot is changed. It does the same for the visitors, the pin, the earlier robots and
  Sunday's story. These notices aren't toasts, since each should last just as long as it's true.
- An index or a precondition that the compiler couldn't prove is checked at each use. The page isn't
  proved never to panic.

## Choices that the brief left open

- There are six cues, six expressions and at most eight moods. A full sweep of a brow takes eight
  seconds. A cue is a word from a short list, and is heard as the word ends. Any punctuation ends a
  word, apart from a single hyphen or apostrophe. No space is shown after it unless one was written.
- The robot meets each visitor in its starting mood, with that pose already on its face.
- A visitor looks up 0.6 seconds after each sentence, and goes by every cue so far. Good news and
  jokes don't lift grief until there has been a pause. After a complaint, good news galls and a loss
  is a relief, unless it's grave. Only a loss or a joke ends the anger. A complaint doesn't
  interrupt grief.
- Five losses are grave: *died, dead, funeral, buried* and *sad*. They always leave a visitor
  grieving, even one who was cross, though the robot hears each as just a loss. The page can't know
  who a loss is about, so "He cheated" and then "Granny is gone" is still a relief.
- A visitor's own face shows how they feel about a sentence from its first word. Their verdict waits
  for the glance.
- The speed limit is on a story that's playing. Scrubbing jumps to another moment. A change to the
  design that pauses the story, or is made while it's paused, shows what would have happened by then.
- Stars aren't saved. They're worked out from the present design, so an edit can lose them.
- When a crowd is sent away after all three were heard, its day keeps it, in place of any that it kept
  before, even across a reload. One that wasn't heard out is dropped, and displaces nothing.
  **Previous visitors** brings the kept crowd back, already heard, at the start of its first story.
  The crowd that it sends away is kept if it was heard out, and otherwise the day keeps none.
- A cue keeps clear of every mood's tray, so selecting a mood moves none. One that has no room on its
  arrow goes beside it, on a dotted tether. A name that's too wide for its card takes two lines.
- In high contrast, a star that isn't earned is hollow, and faint if the day isn't rated. The drawings
  and the replay's underlines keep their own colors.
- As soon as a name's field is blank, or has only spaces, the mood gets back the name that it had when
  the field was entered. The field shows that name once it's left.
- A drag, a renaming or a run of arrow keys is one step of Undo. One that ends with the robot as it
  was, because it's called off or put back, leaves Undo and Redo as they were.

## Editing while a story plays

- A story plays on through any edit in its own tab, and through Undo and Redo, even of a reset. The
  robot's mood, the replay, the week and the summary are at once those of the robot as it now is. An
  edit never starts a story.
- Replacing the whole robot pauses the story, and so does a change from another tab. A replacement
  that's refused, or that changes nothing, doesn't.
- **The brows on the stage don't jump to where the replay now has them,** since they never exceed their
  motor speed. They catch up as the story goes on. Pause leaves them where they've got to.
- **If they haven't caught up by a glance, the visitor waits for them,** since a visitor judges only the
  face that's visible. The story's end waits in the same way. The stage says so, and the story goes on
  by itself. No edit that leaves the present face as it was causes a wait.
- A visitor who has already looked up keeps that reaction on the stage until they speak again, or the
  story ends, though the replay's row follows the edit.
- The story never changes the selected mood, a half-typed name or a drag. While the editor is in view,
  and was the last thing to be pressed or focused, the page scrolls to keep it still as the replay
  grows or shrinks. It does so for an edit or a pin too, whether or not a story is playing. Where the
  page can scroll no further, it leaves some blank space until another story is chosen.

## The week and the pin

- The week counts only stories that were heard to the end, in the present crowds from Monday to
  Saturday. Of a visitor who is waiting, it shows just the name. A story is marked and flagged as soon
  as it's heard, but stars come only from days on which all three were.
- A slow turn is the glances that the replay blames on late brows, for one mood that the robot was in
  and one that it had last left, even in an earlier sentence. Moods that share a name stay separate.
  The costliest comes first, and then the one whose first glance is earliest.
- A mark is better or worse if its verdict scores more or less than the pinned robot's. The two are
  counted apart. The replay shows the pinned robot in any row where the verdicts differ, even on
  Sunday or partway through a first hearing.
- The pin is saved by itself, so a reload, a reset, a link and Undo leave it alone, and Share leaves
  it out. Pinning and unpinning don't stop the story.
- A robot that's unpinned or displaced is kept as a reset would keep it: only once, and not if it's
  the starter, which **Reset the robot** brings back. If there's no room to keep it, or to save the
  new pin, the old pin stays and the page says why. Removing an earlier robot never touches the pin.
- The summary and the pin's buttons are just above the brows, and stay in view with them. The week and
  the earlier robots are below. On a wide screen the replay's rows scroll by themselves, and follow a
  story that's playing for the first time. Choosing a mark or a slow turn scrolls to its row.
- Dragging a brow changes the design at every step, so the week follows it. A cue that's being carried
  changes nothing until it's let go.

## Limits

- A cue word with *'s* on it isn't a cue. Only ' and ’ are apostrophes, and ". . ." and "...." aren't
  pauses.
- Sunday's story holds 1,500 characters, and the rest is cut off.
- Cards that you put very close together can hide the arrow between them, or catch a cue that you're
  putting back. Moving them apart cures it.
- Keeping the editor still can take the stage off the screen. A phone's board doesn't scroll to a new
  mood.
- Earlier robots that differ only in a pose can have rows that read alike. Pinning doesn't end a step
  of Undo.
- Reset and Pin need the browser's storage.

## The code

| In site/src | |
|-|-|
| rules/ | The face, the diagram, the robot, the judging, playback and the week's marks, as plain functions with their claims |
| stories/ | The topics, the plots for each day, and the visitors that are made from them |
| state/ | What the page remembers, and the only code that changes it |
| views/, art/ | The panels, and the drawings in them |

The scripts in site/test drive the built site in Chromium, for what a page test can't set.

It uses Stet's look, icons, tabs, dialog, toasts, tooltips, shortcuts, list_keys and extra/undo. It
leaves out extra/data_table, since the replay, the week, its slow turns and the earlier robots are
lists in a fixed order, with no columns to sort or filter; extra/zoomable, since the board is a fixed
size and a drag on it moves a mood; and extra/panes and the menus, since the panels stack on a phone
and a plain `<select>` is enough.
