.schedule { display: flex; flex-wrap: wrap; align-items: center; gap: 0.2rem 0.75rem; font-size: 0.86rem }

label { display: flex; align-items: center; gap: 0.5rem; margin: 0; font-size: inherit }
select { width: auto; min-height: 0; height: 1.75rem; padding-block: 0; font-size: inherit }
#due { font-weight: 600 }

@media (max-width: 40rem) {
  .schedule { margin-top: 0.4rem }
}
