input { width: 100%; min-width: 0; height: 2.6rem; padding: 0; font-size: 1.2rem; font-weight: 700; text-align: center; }
.stepper { display: grid; grid-template-columns: 1fr 1fr; gap: 0.2rem; }
.stepper button { min-width: 0; height: 2.75rem; padding: 0; background: #ffffff1f; font-size: 1.3rem; }
