// Plays the built page, and reads it back.

// Returns a function that gives whole numbers below a limit, the same ones for the same seed.
export function dice(seed) {
  return (limit) => (seed = (seed * 48271) % 2147483647) % limit;
}

export async function press(tab, ...labels) {
  for (const label of labels) {
    await tab.click(label);

    // A row slides to its new place, and a press on the way would miss.
    await tab.run(async () => {
      await new Promise(requestAnimationFrame);
      for (const animation of document.getAnimations()) {
        if (!animation.effect.target.closest(".scene")) animation.finish();
      }
    });
  }
}

export const chooseLesson = (tab, number) => press(tab, "Lessons", `Lesson ${number} ·`);

export function look(tab) {
  return tab.run(() => {
    const texts = (css) => [...document.querySelectorAll(css)].map((each) => each.textContent);
    return {
      lesson: Number(texts(".kicker")[0].match(/^Lesson (\d+)/)?.[1]),
      lids: {
        onPot: texts(".on-pot .lid b"),
        onShelf: texts(".on-shelf .lid b"),
        sectors: texts(".rim .digits"),
      },
      hasNote: texts(".as-left")[0] !== "",
      canUndo: texts("button:enabled").includes("Undo"),
      hasCurves: texts(".blurp svg").length > 0,
      hasPanel: texts("dialog").length > 0,
      stars: texts(".victory .stars")[0]?.match(/★/g).length,
    };
  });
}
