expect [0, 95, 96, 200, 672].map(step => time_at(step))
  == ["11:00 pm", "11:59 pm", "12:00 am", "1:05 am", "6:00 am"]
