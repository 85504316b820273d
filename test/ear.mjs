// Measures recorded sound. Times are in seconds.
export const sampleRate = 44_100;

export const between = (samples, from, to) =>
  samples.subarray(Math.round(from * sampleRate), Math.round(to * sampleRate));

export const peak = (samples) => samples.reduce((most, it) => Math.max(most, Math.abs(it)), 0);

export const loudness = (samples) =>
  Math.sqrt(samples.reduce((sum, it) => sum + it * it, 0) / samples.length);

// The strongest pitch from two octaves below middle C to four above, in cents above middle C.
export function pitch(samples) {
  const faded = samples.map((it, i) => it * Math.sin((Math.PI * i) / samples.length) ** 2);
  const roughly = strongest(faded, -2400, 4800, 20);
  return strongest(faded, roughly - 20, roughly + 20, 1);
}

function strongest(samples, lowest, highest, step) {
  let best = { cents: NaN, power: 0 };
  for (let cents = lowest; cents <= highest; cents += step) {
    const power = powerAt(samples, 440 * 2 ** ((cents - 900) / 1200));
    if (power > best.power) best = { cents, power };
  }
  return best.cents;
}

// This is Goertzel's algorithm.
function powerAt(samples, hertz) {
  const factor = 2 * Math.cos((2 * Math.PI * hertz) / sampleRate);
  let last = 0;
  let earlier = 0;
  for (let i = 0; i < samples.length; i++) {
    const next = samples[i] + factor * last - earlier;
    earlier = last;
    last = next;
  }
  return last * last + earlier * earlier - factor * last * earlier;
}
