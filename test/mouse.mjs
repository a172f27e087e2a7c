// A mouse for the scripts, which can hold several buttons at once.
import { onSwarm, play, send } from "./chromium.mjs";

// The browser's bit for each button that's down.
const bits = { left: 1, right: 2, middle: 4 };

export class Mouse {
  #place;
  #buttons = 0;

  #held = () => Object.keys(bits).filter((it) => this.#buttons & bits[it]);
  #send = (type, more) =>
    send("Input.dispatchMouseEvent", { type, ...this.#place, buttons: this.#buttons, ...more });

  // This takes a place in the window, and `pointAt` a spot on the swarm.
  async moveTo(place) {
    this.#place = place;
    await this.#send("mouseMoved", { button: this.#held()[0] ?? "none" });
  }

  async pointAt(x, y) {
    await this.moveTo(await onSwarm(x, y));
  }

  async press(button) {
    this.#buttons |= bits[button];
    await this.#send("mousePressed", { button, clickCount: 1 });
  }

  async release(button) {
    this.#buttons &= ~bits[button];
    await this.#send("mouseReleased", { button, clickCount: 1 });
  }

  async click(button) {
    await this.press(button);
    await this.release(button);
  }

  async releaseAll() {
    for (const button of this.#held()) await this.release(button);
  }
}

// At the start of day 2, this leaves her beside the scout, and facing past her.
export async function walkToTheScout(mouse) {
  await mouse.pointAt(117, 138);
  await play(15);
  await mouse.pointAt(-128, 178);
}
