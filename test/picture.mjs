// A picture of a tab's window, which tells how well things in it stand out.

// Runs in the page, which has a decoder for PNG. Returns the pixels in Base64, four bytes each.
async function decode(png) {
  const bitmap = await createImageBitmap(new Blob([Uint8Array.fromBase64(png)]));
  const pen = new OffscreenCanvas(bitmap.width, bitmap.height).getContext("2d");
  pen.drawImage(bitmap, 0, 0);
  const { data } = pen.getImageData(0, 0, bitmap.width, bitmap.height);
  return { width: bitmap.width, pixels: new Uint8Array(data.buffer).toBase64() };
}

export async function takePicture(tab) {
  const { data } = await tab.send("Page.captureScreenshot");
  const { width, pixels } = await tab.run(decode, data);
  return new Picture(width, Buffer.from(pixels, "base64"));
}

const linear = (byte) => (byte <= 10 ? byte / 3294.6 : ((byte / 255 + 0.055) / 1.055) ** 2.4);

class Picture {
  constructor(width, bytes) {
    Object.assign(this, { width, bytes });
  }

  luminance(x, y) {
    const at = 4 * (Math.floor(y) * this.width + Math.floor(x));
    const [red, green, blue] = [...this.bytes.subarray(at, at + 3)].map(linear);
    return 0.2126 * red + 0.7152 * green + 0.0722 * blue;
  }

  // WCAG's ratio, from 1 to 21, between the lightest and the darkest pixel in these boxes.
  contrast(...boxes) {
    let [darkest, lightest] = [1, 0];
    for (const { x, y, width = 1, height = 1 } of boxes) {
      for (let down = 0; down < height; down++) {
        for (let across = 0; across < width; across++) {
          const luminance = this.luminance(x + across, y + down);
          [darkest, lightest] = [Math.min(darkest, luminance), Math.max(lightest, luminance)];
        }
      }
    }
    return (lightest + 0.05) / (darkest + 0.05);
  }
}
