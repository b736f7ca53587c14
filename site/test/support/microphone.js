// Runs before the page, and puts an analyser between it and the loudspeaker.
{
  const real = Object.getOwnPropertyDescriptor(BaseAudioContext.prototype, "destination");
  let analyser = null;

  Object.defineProperty(BaseAudioContext.prototype, "destination", {
    get() {
      if (analyser?.context !== this) {
        analyser = new AnalyserNode(this, { fftSize: 32768, smoothingTimeConstant: 0 });
        analyser.connect(real.get.call(this));
      }
      return analyser;
    },
  });

  const silence = -200;

  // Both of these are about the last 0.7 seconds or so.
  window.microphone = {
    decibelsAt(pitches) {
      if (!analyser) return pitches.map(() => silence);
      const spectrum = new Float32Array(analyser.frequencyBinCount);
      analyser.getFloatFrequencyData(spectrum);
      const binWidth = analyser.context.sampleRate / analyser.fftSize;
      return pitches.map(hertz => Math.max(silence, spectrum[Math.round(hertz / binWidth)]));
    },

    peak() {
      if (!analyser) return 0;
      const samples = new Float32Array(analyser.fftSize);
      analyser.getFloatTimeDomainData(samples);
      return samples.reduce((most, sample) => Math.max(most, Math.abs(sample)), 0);
    },
  };
}
