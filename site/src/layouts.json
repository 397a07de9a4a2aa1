{
  "upright": [
    { "from_rem": 0, "is": "A phone with the largest text. The prompter is at its tallest." },
    { "from_rem": 16, "is": "A phone with large text. The heading, the toolbar, the verdict and each of the other shows still take extra lines." },
    { "from_rem": 20, "is": "A small phone, with no extra lines. Until 60rem, the stage stays in sight above the cards if the window is 38rem high." },
    { "from_rem": 22.5, "is": "A phone. The slider has its label, and the prompter its usual height." },
    { "from_rem": 25, "is": "A wide phone. The repertoire's list is full size." },
    { "from_rem": 30, "is": "A narrow window. The toolbar is full size." },
    { "from_rem": 40, "is": "A small tablet. The prompter's type is large." },
    { "from_rem": 46, "is": "A tablet. The three cards are side by side." },
    { "from_rem": 60, "is": "A small desktop. The cards or the lobby's lists are beside the stage, so the prompter's type is small again." },
    { "from_rem": 70, "is": "A desktop. The prompter's type is large." }
  ],
  "sideways": [
    { "from_rem": 35, "is": "A small phone on its side, under 38rem high. All else scrolls beside the stage and the prompter, which is a line taller." },
    { "from_rem": 42, "is": "A phone on its side, under 38rem high. The prompter has its usual height." },
    { "from_rem": 60, "is": "A wide window under 30rem high, which is laid out the same way." }
  ],
  "also_tried_upright_rem": [15, 18, 23.4375, 24, 36, 46.25, 51.25, 64, 80],
  "also_tried_sideways_rem": [50]
}
