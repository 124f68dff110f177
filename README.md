# Three Eyebrows of Sympathy

A puzzle about a listening robot with three slow eyebrows. You draw its moods, pose its brows and
connect them with arrows. Then it sits through stories whose good news keeps turning bad, and the
replay shows the delighted look that lingered into the funeral.

It's written in Stet, whose pages are experimental. It has been tried only in Chromium.

    stet run --watch    # serves it at http://127.0.0.1:8080, and needs Node 22.15 or later
    stet test           # runs the tests
    stet prove          # proves the claims
    stet release        # writes the site to site/dist

## How to play

1. Press **Play**. After each sentence the visitor looks up, and judges the face.
2. Read **the replay**. It has each sentence beside the face that it met, and says what went wrong.
3. Drag a cue from under a mood to another mood, or to a free space for a new one. To remove an
   arrow, drag its cue back. The menus under the diagram do the same from a keyboard.
4. Pose each mood by dragging its brows. The stock poses are overacted, and slow to get out of.
5. Get one robot through Monday to Saturday. On Sunday, write a story of your own.

Your work is saved in the browser, and **Share** copies a link that holds your robot.

## The rules that it keeps

These are proved, for every design and every story. The claims are in site/src/rules.

- **The robot is always in exactly one mood.** At every tick it's in one that the diagram has. No
  edit can remove the starting mood, or leave an arrow with a loose end.
- **Each cue follows one arrow at most.** A mood can't hold two arrows for one cue. A cue follows its
  arrow if it has one, and stops there, and nothing else changes the mood.
- **Eyebrows never exceed their motor speed.** During a story, no end of a brow moves more than one
  step in a tick. Each moves toward the mood's pose at that speed, and doesn't overshoot.
- **Visitors judge the face that's visible, against what they have said so far.** A verdict comes from
  the face at the tick when they look up, and from their sentences up to then, and no later ones.
- Once a sentence has ended on a loss that the visitor minds, a face that reads as delighted or
  amused hurts them at every glance, until a sentence ends on a pause. A day on which anyone is
  hurt gets one star at most.

These are only tested.

- Which words are cues, that the robot hears nothing else, which expression a face reads as, and
  the rest of how feelings change and verdicts are given.
- That one design earns all eighteen stars from the first visitors, and that it hurts nobody in the
  other crowds that the tests try. Some crowds may be too hard for three stars.
- That a saved or shared design is refused if it breaks the rules.
- All that the page draws and does: the stage, the replay and its advice, the scores, dragging, undo,
  saving and sharing. That includes the speed of the brows as they're drawn.

## Choices that the brief left open

- There are six cues, six expressions and at most eight moods. A full sweep of a brow takes eight
  seconds. A cue is a word from a short list, and is heard as the word ends.
- The robot meets each visitor in its starting mood, with that pose already on its face.
- A visitor looks up 0.6 seconds after each sentence, and goes by the last cue in it. Good news and
  jokes don't lift grief until there has been a pause. After a complaint, good news galls and a loss
  is a relief.
- The speed limit is on the story's clock. Scrubbing jumps to another moment, and changing the design
  pauses the story and shows what would have happened by then.
- Stars aren't saved. They're worked out from the present design, so an edit can lose them.

## The code

| In site/src | |
|-|-|
| rules/ | The face, the diagram, the robot and the judging, as plain functions with their claims |
| stories/ | The topics, the plots for each day, and the visitors that are made from them |
| state/ | What the page remembers, and the only code that changes it |
| views/, art/ | The panels, and the drawings in them |

It uses Stet's look, icons, tabs, dialog, toasts, tooltips, shortcuts and extra/undo. It leaves out
extra/data_table, since the replay is a story in a fixed order, with nothing to sort or filter;
extra/zoomable, since the board is a fixed size and a drag on it moves a mood; and extra/panes and
the menus, since the panels stack on a phone and a plain `<select>` is enough.
